#!/usr/bin/env -S python3 -B
"""Back can revive a page just as it was left, after another visit in that tab has raced on.

A test tab's Back always loads the page afresh, so this needs a real browser.
"""
from support.chromium import open_tab
from support.game import at_the_review, open_race, play_a_round, race, saved_practice, saved_race, store, wait_for_you

# As the page is revived, this notes the heading that it draws first.
WATCH_FOR_REVIVAL = """addEventListener('pageshow', () =>
  setTimeout(() => window.firstHeading = document.querySelector('main h2').innerText))"""


# This holds up the rival's next search until the page has been revived.
STALL_THE_SEARCH = """const post = Worker.prototype.postMessage
  Worker.prototype.postMessage = function (...message) {
    window.isSearching = true
    Worker.prototype.postMessage = post
    addEventListener('pageshow', () => post.apply(this, message))
  }"""


def go_back(tab):
    tab.run("history.back()")
    return tab.wait_for("window.firstHeading")


def back_takes_no_turn_back(tab):
    tab.visit("/")
    play_a_round(tab, "kettle", turns=2)
    tab.run(WATCH_FOR_REVIVAL)
    tab.visit("/?again")
    play_a_round(tab, "piston", turns=4)
    played = saved_race(tab)["turns"]

    go_back(tab)
    tab.click(".kettle .order")
    turns = saved_race(tab)["turns"]
    assert turns[:4] == played and len(turns) > 4, f"{played} became {turns}"


def mid_stride(tab):
    tab.click(".piston .order")


def mid_search(tab):
    tab.run(STALL_THE_SEARCH)
    tab.click(".piston .order")
    tab.wait_for("window.isSearching")


def all_that_shows(tab):
    wait_for_you(tab)
    shown = [tab.text("main"), tab.run("document.querySelector('.stage > svg').ariaLabel")]
    if tab.run("document.querySelector('.finish') != null"):
        at_the_review(tab)
        shown += [tab.text(".summary"), tab.text(".account")]
    return shown


def back_is_like_a_reload(tab, earlier, leave, later, heading):
    store(tab, earlier)
    tab.visit("/")
    leave(tab)
    tab.run(WATCH_FOR_REVIVAL)
    store(tab, later)

    first_heading = go_back(tab)
    assert first_heading == heading, f"it came back to {first_heading!r}, and not {heading!r}"
    revived = all_that_shows(tab)

    # The race is the later one, and has grown only if it was the rival's turn.
    now, count = saved_race(tab), len(later["turns"])
    assert {**now, "turns": now["turns"][:count]} == later, f"{later} became {now}"
    assert len(now["turns"]) == count + heading.endswith("thinking…"), f"{later} became {now}"

    tab.visit("/?afresh")
    reloaded = all_that_shows(tab)
    assert revived == reloaded, f"Back showed {revived}, but a reload shows {reloaded}"


def back_keeps_a_practice_apart(tab):
    """The page was left in a race, and is revived in a practice that a later visit began."""
    open_race(tab, race("jack", 1, 14))
    tab.run(WATCH_FOR_REVIVAL)
    store(tab, race("jack", 1, 15))
    tab.visit("/?again")
    at_the_review(tab)
    tab.click(".findings button")
    label, begun = tab.text("#practice"), saved_practice(tab)

    tab.run("history.go(-2)")
    tab.wait_for("window.firstHeading")
    assert tab.text("#practice") == label
    tab.click(".order[aria-disabled=false]")
    assert len(saved_practice(tab)["race"]["turns"]) >= begun["from_turn"]
    assert saved_race(tab) == race("jack", 1, 15)


with open_tab() as tab:
    back_takes_no_turn_back(tab)
    for earlier, leave in [
        (race("jack", 1, 2), wait_for_you),
        (race("jack", 1, 2), mid_stride),
        (race("jack", 1, 2), mid_search),
        (race("jack", 1, 15), at_the_review),
    ]:
        for later, heading in [
            (race("engine", 2, 0), "Your turn"),
            (race("pym", 2, 5), "Miss Pym is thinking…"),
            (race("jack", 2, 15), "You win!"),
        ]:
            print(f"left {leave.__name__}, and back to {heading!r}", flush=True)
            back_is_like_a_reload(tab, earlier, leave, later, heading)
    back_keeps_a_practice_apart(tab)
