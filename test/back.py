#!/usr/bin/env -S python3 -B
"""Back can revive a page just as it was left, after another visit in that tab has raced on.

A test tab's Back always loads the page afresh, so this needs a real browser.
"""
import json

from support.chromium import open_tab

# As the page is revived, this notes the heading that it draws first.
WATCH_FOR_REVIVAL = """addEventListener('pageshow', () => requestAnimationFrame(() =>
  requestAnimationFrame(() => window.firstHeading = document.querySelector('main h2').innerText)))"""


def saved_race(tab):
    return json.loads(tab.run("sessionStorage.race"))


def go_back(tab):
    tab.run("history.back()")
    return tab.wait_for("window.firstHeading")


def wait_for_you(tab):
    tab.wait_for("document.querySelector('.order[aria-disabled=false], .finish') != null")


def play_a_round(tab, horse, turns):
    tab.click(f".{horse} .order")
    tab.wait_for(f"JSON.parse(sessionStorage.race).turns.length == {turns}")
    wait_for_you(tab)


def back_takes_no_turn_back(tab):
    tab.visit("/")
    play_a_round(tab, "kettle", turns=2)
    tab.run(WATCH_FOR_REVIVAL)
    tab.visit("/?again")
    play_a_round(tab, "piston", turns=4)
    played = saved_race(tab)["turns"]

    go_back(tab)
    tab.click(".kettle .order")
    turns = saved_race(tab)["turns"]
    assert turns[:4] == played and len(turns) > 4, f"{played} became {turns}"


with open_tab() as tab:
    back_takes_no_turn_back(tab)
