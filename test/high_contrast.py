#!/usr/bin/env -S python3 -B
"""Race A, its review and the book, in a light and a dark theme that force their own colors."""
from support import contrast
from support.book import enter, rows
from support.chromium import open_tab
from support.contrast import LEGIBLE, VISIBLE, on_part, set_theme
from support.game import at_the_review, open_race, race_a

faults = []


def expect_plain(measure, selector, *details, least=VISIBLE):
    ratio = measure(tab, selector, *details)
    if ratio < least:
        faults.append(f"{theme}: {selector} has a contrast of {ratio:.1f} ({measure.__name__})")


def count(selector):
    return tab.run(f"document.querySelectorAll('{selector}').length")


def the_race():
    open_race(tab, race_a(8))
    expect_plain(contrast.of_pressing, "[aria-label=Sound]")
    for _ in ["on", "off"]:
        expect_plain(contrast.of_mark, "[aria-label=Sound] svg > *")
        tab.click("[aria-label=Sound]")

    assert [count(".kettle .marks .lit"), count(".piston .marks .lit"), count(".piston .marks i")] == [10, 4, 10]
    for mark in [".kettle .marks i:last-child", ".piston .marks .lit", ".piston .marks :not(.lit)"]:
        expect_plain(contrast.of_mark, mark)
        expect_plain(contrast.of_class, mark, "lit")


def a_chart():
    for number in [".chart .amount", ".chart .count"]:
        expect_plain(contrast.of_words, number, least=LEGIBLE)
    expect_plain(contrast.of_mark, ".chart .zero")

    looks = []
    for series in ["judgment", "luck"]:
        line, mark = f".chart .line.{series}", f".legend .{series} i"
        expect_plain(contrast.of_mark, line)
        expect_plain(contrast.of_mark, mark)
        look = on_part(tab, line, "const it = getComputedStyle(part); return [it.stroke, it.strokeDasharray != 'none']")
        key = on_part(tab, mark, """const it = getComputedStyle(part)
          return [it.borderTopColor, it.borderTopStyle == 'dashed' && it.backgroundColor != it.borderTopColor]""")
        if look != key:
            faults.append(f"{theme}: {line} is {look}, but its mark is {key}")
        looks.append(look)

    # A theme may have only one color to draw with.
    if looks[0][1] == looks[1][1]:
        faults.append(f"{theme}: the lines differ only in color")


def the_review():
    enter(tab, {**race_a(), "id": ""})
    at_the_review(tab)
    chosen = ".highlights [aria-pressed=true]"
    assert tab.text(f"{chosen} span") == "Turn 9: gave away 3.5 lengths"
    expect_plain(contrast.of_words, f"{chosen} b", least=LEGIBLE)
    expect_plain(contrast.of_words, f"{chosen} span", least=LEGIBLE)
    expect_plain(contrast.of_pressing, chosen)

    assert [count(f".options {mark}") for mark in [".hiccup", ".expected", ".clean"]] == [8, 10, 8]
    for mark in ["hiccup", "expected", "clean"]:
        expect_plain(contrast.of_mark, f".key .{mark}")
        expect_plain(contrast.of_mark, f".options .{mark}")
    swap = "part.classList.toggle('hiccup'); part.classList.toggle('clean')"
    expect_plain(contrast.of_change, ".options .hiccup", swap, swap)

    a_chart()
    expect_plain(contrast.of_class, ".chart .selected", "selected")


for theme in ["light", "dark"]:
    with open_tab() as tab:
        tab.send("Emulation.setDeviceMetricsOverride", width=1280, height=800, deviceScaleFactor=1, mobile=False)
        set_theme(tab, theme)
        the_race()
        the_review()
        rows(tab, 1)
        a_chart()

assert not faults, "\n" + "\n".join(faults)
