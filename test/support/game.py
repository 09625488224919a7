"""Steps in the game that the scripts share."""
import json


def written(rival, turns, id=""):
    """A race, spelled as in site/src/testing/races.tests."""
    return {"id": id, "rival": rival, "turns": [read_turn(words) for words in turns.split("; ")]}


def read_turn(words):
    runner, order = words.split(",")[0].lower().split()
    return {"move": {"runner": runner, "order": "vent" if order == "vents" else {"stride": int(order)}},
            "slot": 0 if words.endswith("hiccup") else 19}


def first_turns(saved, count):
    return {**saved, "id": f"{saved['id']}-{count}", "turns": saved["turns"][:count]}


def race(rival, pressure, count):
    """The first `count` turns of a race with no hiccups, which you win on the 15th."""
    rounds = [f"Kettle 4; Cinder {pressure}"] * 4 + [f"Piston 4; Rivet {pressure}"] * 4
    return first_turns(written(rival, "; ".join(rounds), id=f"{rival}-{pressure}"), count)


def race_a(count=17):
    """The first `count` turns of race A, which you win by 17."""
    turns = ("Kettle 3; Cinder 4, hiccup; Kettle 3; Rivet 4; Kettle 4; Cinder 4; Piston 4; Rivet 4; Kettle 4; "
             "Cinder 4, hiccup; Piston 3, hiccup; Cinder vents; Piston 3; Cinder 4; Piston 2; Cinder 4; Piston 3")
    return first_turns(written("jack", turns, id="a"), count)


def store(tab, saved):
    tab.visit("/icon.svg")
    tab.run(f"sessionStorage.race = {json.dumps(json.dumps(saved))}")


def open_race(tab, saved):
    """Returns once it's your turn, or the race is over."""
    store(tab, saved)
    tab.visit("/")
    wait_for_you(tab)


def saved_race(tab):
    return json.loads(tab.run("sessionStorage.race"))


def saved_practice(tab):
    return json.loads(tab.run("sessionStorage.practice"))


def wait_for_you(tab):
    tab.wait_for("document.querySelector('.order[aria-disabled=false], .finish') != null")


def play_a_round(tab, horse, turns, button=1):
    tab.click(f".{horse} .order:nth-child({button})")
    finish_the_round(tab, turns)


def finish_the_round(tab, turns):
    tab.wait_for(f"JSON.parse(sessionStorage.race).turns.length == {turns}")
    wait_for_you(tab)


def at_the_review(tab):
    tab.click(".finish .primary")
    tab.text(".account")
