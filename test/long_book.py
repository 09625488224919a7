#!/usr/bin/env -S python3 -B
"""With 500 reviewed races, the book opens within about a second, and racing is no slower."""
import json

from support.book import enter, enter_copies, old_save, rows
from support.chromium import open_tab
from support.game import open_race, race

READ_AN_ENTRY = """new Promise(done => indexedDB.open('stet-files/').onsuccess = opened => {
  const files = opened.target.result.transaction('files').objectStore('files')
  files.getAll().onsuccess = read => done(read.target.result[0].body)
})"""


def ms_until(tab, button, shown):
    """From a press until the frame after `shown` is there."""
    return tab.run(f"""new Promise(done => {{
      const began = performance.now()
      document.querySelector('{button}').click()
      const look = () => requestAnimationFrame(document.querySelector('{shown}')
        ? () => done(performance.now() - began) : look)
      look()
    }})""")


def best_of_three(tab, button, shown):
    """The other scripts run beside this one, so any one try may be held up."""
    times = []
    for _ in range(3):
        open_race(tab, race("jack", 1, 0))
        times.append(ms_until(tab, button, shown))
    return min(times)


def ms_for_an_order(tab):
    return best_of_three(tab, ".kettle .order", ".order[aria-disabled=true]:first-child")


with open_tab() as tab:
    tab.visit("/")
    with_no_races = ms_for_an_order(tab)

    enter(tab, old_save("jack", 1, 15))
    rows(tab, 1)
    entry = json.loads(tab.wait_for(f"{READ_AN_ENTRY}.then(text => text.includes('seal') && text)"))
    enter_copies(tab, entry, 499)

    opening = best_of_three(tab, "#form-book", ".book tbody tr")
    assert "500 won, 0 lost" in tab.text(".totals") and "conferring" not in tab.text(".book")
    with_500 = ms_for_an_order(tab)
    print(f"the book opens in {opening:.0f} ms")
    print(f"an order takes {with_500:.0f} ms, and {with_no_races:.0f} ms with an empty book")
    assert opening < 1000 and with_500 < with_no_races + 100
