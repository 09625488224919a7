#!/usr/bin/env -S python3 -B
"""The rival and the review are the same whether or not the browser will start a worker.

A test tab always has a worker, so this needs a real browser.
"""
from support.chromium import open_tab
from support.game import at_the_review, open_race, race, saved_race, store, written

# Each takes the place of the browser's Worker, which is `Real`.
WORKERS = {
    "working": """class extends Real {
      constructor(...all) { super(...all); this.addEventListener('message', () => answers++) }
    }""",
    "missing": "undefined",
    "forbidden": "class { constructor() { throw new DOMException('No', 'SecurityError') } }",
    "failing to load": "class extends Real { constructor(_, how) { super('/gone.js', how) } }",
}


def reply(tab, rival):
    open_race(tab, written(rival, "Piston 2; Cinder 4, hiccup; Kettle 4, hiccup"))
    return saved_race(tab)["turns"][3]["move"]


def review(tab):
    """All that the review says, with each turn's findings and options."""
    store(tab, race("pym", 2, 15))
    tab.visit("/")
    at_the_review(tab)
    shown = [tab.text(".summary"), tab.text(".account")]
    for number in range(1, 16):
        tab.click(f'[aria-label="Inspect turn {number}"]')
        tab.wait_for(f"document.querySelector('#inspector h3').innerText.startsWith('Turn {number}:')")
        shown.append(tab.text("#inspector"))
    return shown


found = {}
for kind, worker in WORKERS.items():
    print(f"with a worker that's {kind}", flush=True)
    with open_tab() as tab:
        tab.run_before_each_page(f"var answers = 0, Real = Worker; Worker = {worker}")
        replies = {rival: reply(tab, rival) for rival in ["jack", "pym", "engine"]}
        assert replies["jack"]["order"] == {"stride": 4}, replies
        assert replies["pym"] == {"runner": "rivet", "order": {"stride": 2}}, replies
        found[kind] = (replies, review(tab))
        assert (tab.run("answers") > 0) == (kind == "working"), "only a working worker answers"
        assert found[kind] == found["working"], f"{found[kind]} isn't {found['working']}"
