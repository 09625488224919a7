"""Steps in the form book that the scripts share."""
from .game import race, store


def old_save(rival, pressure, count):
    """A race as the page before the form book saved it."""
    return {key: value for key, value in race(rival, pressure, count).items() if key != "id"}


def enter(tab, saved):
    store(tab, saved)
    tab.visit("/")
    tab.text(".finish")
    wait_until_stored(tab)


def wait_until_stored(tab):
    tab.wait_for("JSON.parse(sessionStorage.unentered).entries.length == 0")


def give_up(tab):
    tab.click('[aria-label="New race"]')
    tab.click('[aria-label="Race Mad Jack"]')


def rows(tab, count):
    """Opens the book, and gives its rows once there are that many and all are reviewed."""
    tab.click("#form-book")
    tab.wait_for(f"""document.querySelectorAll('.book tbody tr').length == {count}
      && !/conferring|Opening/.test(document.querySelector('.book').innerText)""")
    return tab.run("""[...document.querySelectorAll('.book tbody tr')]
      .map(row => row.innerText.replace(/\\s+/g, ' ').trim())""")
