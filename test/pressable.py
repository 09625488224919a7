#!/usr/bin/env -S python3 -B
"""A race in the form book looks as pressable as a turn in a review. A test tab can't read styles."""
from support.book import enter, old_save, rows
from support.chromium import open_tab


def look_of(tab, selector):
    return tab.wait_for(f"""(style => [style.color, style.textDecoration, style.textUnderlineOffset])(
      getComputedStyle(document.querySelector('{selector}')))""")


with open_tab() as tab:
    enter(tab, old_save("jack", 1, 15))
    rows(tab, 1)
    race = look_of(tab, "#race-1")
    tab.click("#race-1")
    turn = look_of(tab, '[aria-label="Inspect turn 3"]')
    assert race == turn and "underline" in race[1], f"a race is {race}, and a turn is {turn}"
