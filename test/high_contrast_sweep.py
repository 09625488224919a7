#!/usr/bin/env -S python3 -B
"""Whatever a screen paints in the page's own colors is still plain to see in forced ones.

The parts are found on the page, so one that's added later is tried too.
"""
import json

from support import contrast
from support.book import enter, enter_copies, rows
from support.chromium import open_tab
from support.contrast import LEGIBLE, VISIBLE, set_theme
from support.game import at_the_review, open_race, race_a

# The track and the horses are pictures, which bring their own ground and keep their colors.
PICTURES = ":is(.stage, .inspector, .horse-card > header) > svg *"

# These only tint or ground other parts.
BACKDROPS = ".area, .segmented, table, thead, tbody, tr, th, td, div:has(> table)"

# Classes that tell one state from another by color.
STATES = ["lit", "own", "chosen", "selected"]

# Labels one part of each kind that hasn't been tried, and says what there is to see in it.
FIND_PARTS = f"""(tried => {{
  const parts = [], isClear = color => /^(none|rgba\\(.*, 0\\))$/.test(color)
  const isPressed = node => node.matches('[aria-pressed=true], [aria-current]')
  for (const part of (document.querySelector('dialog') ?? document.body).querySelectorAll('*')) {{
    const box = part.getBoundingClientRect(), style = getComputedStyle(part)
    if (box.width + box.height < 4 || !part.checkVisibility({{visibilityProperty: true}})
      || part.matches('{PICTURES}') || part.closest('.sr-only, [aria-disabled=true], :disabled')) continue

    const name = node => [node.localName, ...node.classList].join('.') + (isPressed(node) ? ':pressed' : '')
    const kind = [part.parentElement.parentElement, part.parentElement, part].map(name).join(' > ')
    if (tried.includes(kind)) continue
    tried.push(kind)
    part.dataset.part = kind
    const isPainted = part instanceof SVGGeometryElement ? !isClear(style.fill) || !isClear(style.stroke)
      : !isClear(style.backgroundColor) || style.backgroundImage != 'none' || style.boxShadow != 'none'
    parts.push({{
      kind,
      has_words: [...part.childNodes].some(node => node.nodeType == Node.TEXT_NODE && node.data.trim()),
      is_mark: isPainted && !part.matches('{BACKDROPS}'),
      is_pressed: isPressed(part),
      states: {json.dumps(STATES)}.filter(state => part.classList.contains(state)),
    }})
  }}
  return parts
}})"""

tried, faults = [], []


def ratios_of(part):
    selector = f"[data-part='{part['kind']}']"
    if part["has_words"]:
        yield "its words", contrast.of_words(tab, selector), LEGIBLE
    if part["is_mark"]:
        yield "its paint", contrast.of_mark(tab, selector), VISIBLE
    if part["is_pressed"]:
        yield "being pressed", contrast.of_pressing(tab, selector), VISIBLE
        yield "being pressed, under the pointer", contrast.of_pressing_under_the_pointer(tab, selector), VISIBLE
        yield "having the focus", contrast.of_focus(tab, selector), VISIBLE
    for state in part["states"]:
        yield f"being {state}", contrast.of_class(tab, selector, state), VISIBLE


def sweep(screen):
    set_theme(tab, None)
    tab.run(contrast.SETTLE)
    parts = tab.run(f"{FIND_PARTS}({json.dumps(tried)})")
    assert parts, f"nothing new was found in {screen}"
    tried.extend(part["kind"] for part in parts)
    for theme in ["light", "dark"]:
        set_theme(tab, theme)
        for part in parts:
            for what, ratio, least in ratios_of(part):
                if ratio < least:
                    faults.append(f"{screen}, {theme}: {part['kind']}: {what} has a contrast of {ratio:.1f}")


with open_tab() as tab:
    tab.send("Emulation.setDeviceMetricsOverride", width=1280, height=800, deviceScaleFactor=1, mobile=False)
    open_race(tab, race_a(8))
    sweep("the race")
    for dialog in ["Rules", "New race"]:
        tab.click(f'[aria-label="{dialog}"]')
        sweep(dialog)
        tab.click("dialog footer button")

    # Piston is in the gate, and Kettle is in its way.
    open_race(tab, race_a(2))
    tab.text(".own")
    sweep("a warning about your own horse")

    enter(tab, {**race_a(), "id": ""})
    sweep("the finish")
    at_the_review(tab)
    sweep("the review")
    tab.click(".findings button")
    sweep("a practice")

    enter_copies(tab, race_a(1), 30)
    rows(tab, 25)
    sweep("the book")
    tab.click(".tools > .ghost")
    tab.text(".confirm")
    sweep("clearing the book")

    tab.visit("/?again")
    rows(tab, 25)
    tab.run("Worker.prototype.postMessage = () => {}")
    tab.click(".row-link")
    tab.text(".conferring")
    sweep("the stewards conferring")

assert not faults, "\n" + "\n".join(faults)
