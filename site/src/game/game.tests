import test_tabs { BrowserTab, open_blank_tab, open_tab, wait }
import ../rules/move { Side }
import ../rules/turn { Turn }
import ../testing/races { followed_by, written }
import ../testing/readings { pressure_button, saved_race }
import ../testing/steps { duplicate_of, load, open_race, quiet_tab, start_another }

with test_tabs

// Everyone has had one stride at full pressure, so another has a 45% chance of a hiccup.
fn warm_race() -> SavedRace { written(:jack, ["Kettle 4; Cinder 4; Piston 4; Rivet 4"]) }

// Takes the race up again, and returns the turn that comes next.
fn next_turn(tab: BrowserTab, race: SavedRace) -> Turn {
  load(tab, race)
  if race.turns.size % 2 == 0 { tab.click(pressure_button("kettle", 4)) } else { wait(500ms) }
  saved_race(tab).replay().turns[race.turns.size]
}

// A second chance would make it 20%, and a second spin after a clean one would make it 70%.
test "at 45%, you and the rival each hiccup about 45 times in 100" {
  set_time_limit(480s)
  side = each(Side.you, Side.rival)
  warm = if side == :you { warm_race() } else { followed_by(warm_race(), "Piston 1") }
  tab = open_blank_tab()
  tab.store(:local, "sound", "false")
  taken = List.filled_by(100, _ => next_turn(tab, warm))
  expect taken.all(turn => turn.decision.side() == side and turn.decision.risk() == 9)
  expect 30 <= taken.count(turn => turn.hiccuped()) <= 60
}

test "a reload in the middle of the rival's spin keeps that spin" {
  tab = open_race(followed_by(warm_race(), "Piston 1"))
  wait(600ms)
  spun = saved_race(tab).turns
  expect spun.size == 6 and not tab.is_visible("Your turn")
  tab.reload()
  wait(5s)
  expect saved_race(tab).turns == spun and tab.is_visible("Your turn")
}

test "all through a race, the rival that you picked plays the move that it decides on" {
  set_time_limit(120s)
  picked = each(Rival.jack, Rival.pym, Rival.engine)
  tab = quiet_tab()
  start_another(tab, rival: picked)
  var run = Race()
  while run.field.winner() is none {
    tab.click(
      pressure_button(if run.field.horse(:kettle).is_home() { "piston" } else { "kettle" }, 2)
    )
    wait(6s)
    run = saved_race(tab).replay()
  }

  theirs = run.turns.map(turn => turn.decision).filter(decision => decision.side() == :rival)
  expect theirs.size >= 8
  expect theirs.all(decision => picked.decide(decision.field) == some(decision))
}

test "a race keeps its id through turns and reloads, and a new one gets another" {
  tab = open_tab("/")
  tab.click(pressure_button("kettle", 1))
  first = saved_race(tab).id
  tab.reload()
  wait(5s)
  expect saved_race(tab).turns.size == 2 and saved_race(tab).id == first and first != ""
  tab.click("New race")
  tab.click("Race Mad Jack")
  expect saved_race(tab).id != first and saved_race(tab).id != ""
}

test "a race from before the form book opens as it was, and is given an id once" {
  tab = open_race(SavedRace { ..warm_race(), rival: :pym })
  adopted = saved_race(tab)
  expect adopted.rival == :pym and adopted.turns == warm_race().turns and adopted.id != ""
  tab.reload()
  expect saved_race(tab) == adopted
}

type Prelude = nothing | reload | back | damaged_save | new_race

fn go_through(tab: BrowserTab, prelude: Prelude) {
  match prelude {
    :nothing => {}
    :reload => tab.reload()
    :back => {
      tab.visit("/?elsewhere")
      tab.back()
    }
    :damaged_save => {
      tab.store(:tab, "race", "?", is_heard: false)
      tab.reload()
    }
    :new_race => start_another(tab)
  }
}

test "however a tab came by its race, a duplicate has the same one, and a separate tab doesn't" {
  set_time_limit(120s)
  (tab, separate) = (quiet_tab(), quiet_tab())
  prelude = Prelude.all[each(0..Prelude.all.size)]
  go_through(tab, prelude)
  go_through(separate, prelude)
  duplicate = duplicate_of(tab)
  for rider in [tab, duplicate, separate] { rider.click(pressure_button("kettle", 1)) }
  expect saved_race(duplicate).id == saved_race(tab).id
  expect saved_race(separate).id != saved_race(tab).id
}
