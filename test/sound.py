#!/usr/bin/env -S python3 -B
"""Sound off means silence, and turning it on again brings the sounds back.

A test tab can't tell when a sound starts, so this needs a real browser.
"""
from support.chromium import open_tab
from support.game import finish_the_round, play_a_round, saved_race

COUNT_THE_SOUNDS = """var sounds = 0
  const start = AudioScheduledSourceNode.prototype.start
  AudioScheduledSourceNode.prototype.start = function (...when) {
    sounds++
    start.apply(this, when)
  }"""

TROT, GAMBLE, VENT = 1, 4, 5


def sounds_in_a_round(tab, horse, button):
    before = tab.run("sounds")
    play_a_round(tab, horse, turns=len(saved_race(tab)["turns"]) + 2, button=button)
    return tab.run("sounds") - before


def toggle_sound(tab):
    tab.click("[aria-label=Sound]")


with open_tab() as tab:
    tab.run_before_each_page(COUNT_THE_SOUNDS)
    tab.visit("/")
    tab.click(f".kettle .order:nth-child({GAMBLE})")
    toggle_sound(tab)
    heard = tab.run("sounds")
    assert heard > 0, "the wheel should tick while the sound is on"
    finish_the_round(tab, turns=2)
    assert tab.run("sounds") == heard, "the rest of the round wasn't silent"

    for horse, button in [("piston", TROT), ("kettle", VENT), ("piston", GAMBLE)]:
        assert sounds_in_a_round(tab, horse, button) == 0, f"{horse}'s order {button} wasn't silent"

    toggle_sound(tab)
    assert sounds_in_a_round(tab, "kettle", TROT) > 0, "the sound didn't come back"
