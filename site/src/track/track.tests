import test_tabs { BoundingBox, BrowserTab, css }
import ../helpers { open_race, saved_race }
import ../play/race_screen { three_on_the_verge }

with test_tabs

// The parts of a horse, without its smoke.
fn body(tab: BrowserTab, runner: Runner) -> List<BoundingBox> {
  tab.bounding_boxes(css("[data-horse={runner.name}] .steam-horse > :not(.smoke)"))
}

fn tag(tab: BrowserTab, runner: Runner) -> List<BoundingBox> {
  name_tag = css(".name-tag.{runner.name}")
  if tab.count(name_tag) == 0 { [] } else { tab.bounding_boxes(name_tag) }
}

fn touch(ones: [BoundingBox], others: [BoundingBox]) -> Bool {
  ones.any(one => others.any(other => one.overlaps(other)))
}

// Everything that's drawn over onesthing that it shouldn't be. Horses that aren't on the verge may
// stand partly in front of each other.
fn collisions(tab: BrowserTab, field: Field) -> List<Text> {
  words = tab.bounding_boxes(css(".stage :is(h2, p, .dial text, .sign-words)"))
  (bodies, tags) =
    (Runner.all.map(runner => body(tab, runner)), Runner.all.map(runner => tag(tab, runner)))
  var found = List<Text>()
  for i, runner in Runner.all {
    if touch(bodies[i] + tags[i], words) { found.push("{runner.label} covers words") }
    for j, other in Runner.all {
      if i == j { continue }
      if touch(tags[i], bodies[j] + tags[j]) {
        found.push("{runner.label}'s tag is on {other.label}")
      }

      if field.horse(runner).is_aside and touch(bodies[i], bodies[j]) {
        found.push("{runner.label} is on {other.label}")
      }
    }
  }

  found
}

test "three horses on the verge of a bend cover neither each other nor any words" {
  tab = open_race(three_on_the_verge())
  tab.resize(each(1280, 390), 800)
  expect collisions(tab, saved_race(tab).replay().field) == []
}
