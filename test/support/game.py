"""Steps in the game that the scripts share."""
import json


def race(rival, pressure, count):
    """The first `count` turns of a race with no hiccups, which you win on the 15th."""
    runners = ["kettle", "cinder"] * 4 + ["piston", "rivet"] * 4
    return {"id": f"{rival}-{pressure}-{count}", "rival": rival, "turns": [
        {"move": {"runner": runner, "order": {"stride": pressure if i % 2 else 4}}, "slot": 19}
        for i, runner in enumerate(runners[:count])]}


def race_a(count=17):
    """The first `count` turns of the owner's race A. Pressure 0 is a vent, and a ! is a hiccup."""
    runners = {"K": "kettle", "P": "piston", "C": "cinder", "R": "rivet"}
    return {"id": f"a-{count}", "rival": "jack", "turns": [
        {"move": {"runner": runners[turn[0]], "order": "vent" if turn[1] == "0" else {"stride": int(turn[1])}},
         "slot": 0 if turn.endswith("!") else 19}
        for turn in "K3 C4! K3 R4 K4 C4 P4 R4 K4 C4! P3! C0 P3 C4 P2 C4 P3".split()[:count]]}


def store(tab, saved):
    tab.visit("/icon.svg")
    tab.run(f"sessionStorage.race = {json.dumps(json.dumps(saved))}")


def saved_race(tab):
    return json.loads(tab.run("sessionStorage.race"))


def saved_practice(tab):
    return json.loads(tab.run("sessionStorage.practice"))


def wait_for_you(tab):
    tab.wait_for("document.querySelector('.order[aria-disabled=false], .finish') != null")


def play_a_round(tab, horse, turns, button=1):
    tab.click(f".{horse} .order:nth-child({button})")
    finish_the_round(tab, turns)


def finish_the_round(tab, turns):
    tab.wait_for(f"JSON.parse(sessionStorage.race).turns.length == {turns}")
    wait_for_you(tab)


def at_the_review(tab):
    tab.click(".finish .primary")
    tab.text(".account")
