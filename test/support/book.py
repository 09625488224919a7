"""Steps in the form book that the scripts share."""
import json

from .game import race, store

OUTBOX = "sessionStorage.unentered"


def old_save(rival, pressure, count):
    """A race as the page before the form book saved it."""
    return {key: value for key, value in race(rival, pressure, count).items() if key != "id"}


def enter(tab, saved):
    store(tab, saved)
    tab.visit("/")
    tab.text(".finish")
    wait_until_stored(tab)


def enter_copies(tab, entry, count):
    """Has the page store copies of an entry or a race, by leaving them in the tab's outbox."""
    copies = [{"ended": "2027-01-01T00:00:00Z", "volume": 0, **entry, "id": f"copy-{i}"} for i in range(count)]
    tab.visit("/icon.svg")
    tab.run(f"{OUTBOX} = {json.dumps(json.dumps({'entries': copies}))}")
    tab.visit("/")
    wait_until_stored(tab)


def wait_until_stored(tab):
    tab.wait_for(f"JSON.parse({OUTBOX}).entries.length == 0")


def give_up(tab):
    tab.click('[aria-label="New race"]')
    tab.click('[aria-label="Race Mad Jack"]')


def rows(tab, count):
    """Opens the book, and gives its rows once there are that many and all are reviewed."""
    tab.click("#form-book")
    tab.wait_for(f"""document.querySelectorAll('.book tbody tr').length == {count}
      && !/conferring|Opening/.test(document.querySelector('.book').innerText)""")
    return tab.run("""[...document.querySelectorAll('.book tbody tr')]
      .map(row => row.innerText.replace(/\\s+/g, ' ').trim())""")
