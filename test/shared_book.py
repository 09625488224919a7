#!/usr/bin/env -S python3 -B
"""The form book with tabs that really run at once, a page that Back revives, and a restart."""
import time

from support.book import enter, give_up, old_save, rows, wait_until_stored
from support.chromium import Tab, installation, open_tab
from support.game import play_a_round, race, store, wait_for_you

REFUSE_RECORDS = """IDBObjectStore.prototype.put = () => {
  throw new DOMException('Full', 'QuotaExceededError')
}"""

FILL_LOCAL_STORAGE = """for (let size = 1 << 23; size >= 1; size /= 2) {
  try { localStorage.filler = (localStorage.filler ?? '') + 'x'.repeat(size) } catch {}
}"""

# It's all one script, so that the rival has no time to answer.
TROT_AND_GIVE_UP = """(async () => {
  for (const button of ['.kettle .order', '[aria-label="New race"]', '[aria-label="Race Mad Jack"]']) {
    document.querySelector(button).click()
    await new Promise(done => setTimeout(done))
  }
})()"""


def clear(tab):
    tab.click(".tools > .ghost")
    tab.click(".confirm .danger")


def tabs_at_the_same_moment(browser):
    tabs = [Tab(browser) for _ in range(4)]
    for i, tab in enumerate(tabs):
        store(tab, race("pym", 1 + i % 2, 2 + 2 * (i // 2)))
        tab.visit("/")
        tab.click('[aria-label="New race"]')
    moment = time.time() * 1000 + 500
    for tab in tabs:
        tab.run(f"""setTimeout(() => document.querySelector('[aria-label="Race Mad Jack"]').click(),
          {moment} - Date.now())""")
    listed = [rows(tab, 4) for tab in tabs if tab.wait_for("!document.querySelector('dialog')")]
    assert all(other == listed[0] for other in listed), listed
    for tab in tabs:
        tab.close()
    return listed[0]


def a_refused_entry_is_stored_after_a_reload(tab):
    store(tab, race("engine", 1, 2))
    tab.visit("/")
    tab.run(REFUSE_RECORDS)
    give_up(tab)
    assert "wouldn’t store the form book" in tab.text(".alert")
    wait_for_you(tab)
    tab.visit("/?again")
    wait_until_stored(tab)
    assert rows(tab, 5)[0].startswith("Race 5 The Engine Gave up")


def back_brings_no_cleared_race_back(tab, other):
    enter(tab, old_save("jack", 1, 15))
    rows(tab, 6)
    tab.run("window.isRevived = true")
    tab.visit("/icon.svg")

    other.visit("/")
    rows(other, 6)
    clear(other)
    other.text(".blank")

    tab.run("history.back()")
    tab.wait_for("window.isRevived")
    tab.text(".blank")
    give_up(tab)
    enter(other, old_save("pym", 2, 15))
    assert rows(tab, 1)[0].startswith("Race 1 Miss Pym Won by")


def racing_goes_on_with_no_records_at_all(tab):
    tab.run_before_each_page("indexedDB.open = () => { throw new DOMException('No', 'SecurityError') }")
    store(tab, race("jack", 1, 2))
    tab.visit("/")
    give_up(tab)
    assert "wouldn’t store the form book" in tab.text(".alert")
    play_a_round(tab, "kettle", turns=2)
    rows(tab, 1)
    assert "wouldn’t open the form book" in tab.text(".book")


def a_new_tab_and_its_duplicate_enter_one_race(first):
    first.visit("/")
    wait_for_you(first)
    tabs = [first, first.duplicate()]
    for tab in tabs:
        wait_for_you(tab)
        tab.run(TROT_AND_GIVE_UP)
        wait_until_stored(tab)
    for tab in tabs:
        assert rows(tab, 1)[0].startswith("Race 1 Mad Jack Gave up")


def a_clear_works_for_every_tab_or_none(first, second):
    """A test tab can't fill local storage and leave room for records, or the reverse."""
    enter(first, old_save("jack", 1, 15))
    rows(first, 1)
    first.run(FILL_LOCAL_STORAGE)
    clear(first)
    assert "couldn’t be cleared" in first.text(".book .alert")
    enter(second, old_save("pym", 2, 15))
    assert rows(first, 2) == rows(second, 2)

    first.run("localStorage.removeItem('filler')")
    first.run(REFUSE_RECORDS.replace(".put", ".delete"))
    clear(first)
    assert first.text(".blank") == second.text(".blank")
    assert "couldn’t be cleared" not in first.text(".book")
    enter(second, old_save("engine", 1, 15))
    assert rows(first, 1) == rows(second, 1)


def tabs_list_the_same_races_with_local_storage_full(browser):
    """Each tab enters a race in turn, and it's the same after a clear that needs no more room."""
    tabs = [Tab(browser) for _ in range(3)]
    for tab in tabs:
        tab.visit("/")
    tabs[0].run("localStorage['form-book-volume'] = 1;" + FILL_LOCAL_STORAGE)
    for _ in ["before the clear", "after it"]:
        for count, rider in enumerate(tabs, start=1):
            wait_for_you(rider)
            rider.run(TROT_AND_GIVE_UP)
            listed = [rows(tab, count) for tab in tabs]
            assert all(other == listed[0] for other in listed), listed
            for tab in tabs:
                tab.click(".book header .primary")
        tabs[0].click("#form-book")
        clear(tabs[0])
        for tab in tabs:
            rows(tab, 0)
            tab.click(".book header .primary")


with open_tab() as tab:
    a_new_tab_and_its_duplicate_enter_one_race(tab)

with open_tab() as tab:
    a_clear_works_for_every_tab_or_none(tab, Tab(tab.browser))

with installation() as start, start() as browser:
    tabs_list_the_same_races_with_local_storage_full(browser)

with installation() as start:
    with start() as browser:
        before = tabs_at_the_same_moment(browser)
    with start() as browser:
        tab = Tab(browser)
        tab.visit("/")
        assert rows(tab, 4) == before, "the book outlasts the browser"
        a_refused_entry_is_stored_after_a_reload(tab)
        back_brings_no_cleared_race_back(tab, Tab(browser))
        racing_goes_on_with_no_records_at_all(Tab(browser))
