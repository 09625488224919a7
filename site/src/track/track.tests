import random
import test_tabs { BoundingBox, BrowserTab, css, wait }
import ../saved { SavedRace, SavedTurn }
import ../testing/races { spun, three_on_the_verge }
import ../testing/readings { pressure_button, saved_race }
import ../testing/steps { open_race }

with test_tabs

// The parts of a horse, without its smoke.
fn body(tab: BrowserTab, runner: Runner) -> List<BoundingBox> {
  tab.bounding_boxes(css("[data-horse={runner.name}] .steam-horse > :not(.smoke)"))
}

fn tag(tab: BrowserTab, runner: Runner) -> List<BoundingBox> {
  name_tag = css(".name-tag.{runner.name}")
  if tab.count(name_tag) == 0 { [] } else { tab.bounding_boxes(name_tag) }
}

fn touch(ones: [BoundingBox], others: [BoundingBox]) -> Bool {
  ones.any(one => others.any(other => one.overlaps(other)))
}

// Everything that's drawn over something that it shouldn't be. Horses that aren't on the verge may
// stand partly in front of each other.
fn collisions(tab: BrowserTab, field: Field) -> List<Text> {
  words = tab.bounding_boxes(css(".stage :is(h2, p, .dial text, .sign-words)"))
  (bodies, tags) =
    (Runner.all.map(runner => body(tab, runner)), Runner.all.map(runner => tag(tab, runner)))
  var found = List<Text>()
  for i, runner in Runner.all {
    if touch(bodies[i] + tags[i], words) { found.push("{runner.label} covers words") }
    for j, other in Runner.all {
      if i == j { continue }
      if touch(tags[i], bodies[j] + tags[j]) {
        found.push("{runner.label}'s tag is on {other.label}")
      }

      if field.horse(runner).is_aside and touch(bodies[i], bodies[j]) {
        found.push("{runner.label} is on {other.label}")
      }
    }
  }

  found
}

test "three horses on the verge of a bend cover neither each other nor any words" {
  tab = open_race(three_on_the_verge())
  tab.resize(each(1280, 390), 800)
  expect collisions(tab, saved_race(tab).replay().field) == []
  expect tab.texts(css(".name-tag text"))
    == ["Kettle", "4", "Piston", "3", "Cinder", "6", "Rivet", "2"]
}

// A random race in which the horses mill round one place until `count` of them have been blown
// aside, and it's your turn. A stride that would leave the crowd hiccups instead.
fn crowd_at(place: Int, count: Int) -> SavedRace {
  var rng = random.new(10 * place + count), field = Field(), turns = List<SavedTurn>()
  while field.horses.count(horse => horse.is_aside) < count or field.to_move != :you {
    moves = field.moves()
    move = moves[rng.below(moves.size)]
    horse = field.horse(move.runner)
    stays = match move.order {
      :vent if horse.at < place - 1 => continue
      :vent => false
      :stride(pressure) => horse.is_aside or horse.landing(pressure) > place + 1
    }

    if stays and field.risk(move) == 0 { continue }
    turns.push(spun(move, stays))
    field = field.after(move, stays)
  }

  SavedRace { rival: :engine, turns }
}

test "anywhere on either bend, each tag gives its place, and no tag or horse on the verge covers anything" {
  set_time_limit(480s)
  (place, count) = (each(3, 5, 7, 14, 16, 18), each(1, 2, 3))
  race = crowd_at(place, count)
  field = race.replay().field
  tab = open_race(race)
  for width in [390, 770, 1280] {
    tab.resize(width, 800)
    expect (width, collisions(tab, field)) == (width, [])
    expect not tab.overflows_horizontally(css("html, .rival-horse"))
  }

  for runner in Runner.all {
    horse = field.horse(runner)
    expect tab.texts(css(".name-tag.{runner.name} text"))
      == if horse.at == 0 { [] } else { ["{runner.label}", "{horse.at}"] }
    expect tab.count(css(".{runner.name} .tether")) == if horse.is_aside { 1 } else { 0 }
  }
}

fn drawn(tab: BrowserTab) -> List<Text?> {
  Runner.all.flat_map(runner => [
    tab.attribute(css("[data-horse={runner.name}]"), "transform"),
    tab.attribute(css("g:has(> .name-tag.{runner.name})"), "transform"),
  ])
}

test "while the wheel spins, no horse or tag makes room for what's coming" {
  tab = open_race(three_on_the_verge())
  before = drawn(tab)
  tab.click(pressure_button("piston", 3))
  wait(500ms)
  expect drawn(tab) == before
  expect tab.count(css(".tether")) == 3
}
