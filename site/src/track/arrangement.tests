import random
import ./course { compact, wide }
import ../rules/field { field_at, with_horse }

// Four horses within two lengths of a place. Any that would share the rail is on the verge.
fn crowd(place: Int, seed: Int) -> Field {
  var rng = random.new(seed), field = Field()
  for runner in Runner.all {
    at = (place + rng.below(5) - 2).clamp(gate, finish)
    is_in_the_way = field.horses.any(other => other.at == at and other.is_on_rail())
    is_aside = gate < at < finish and (is_in_the_way or rng.below(2) == 0)
    field = with_horse(field, runner, Horse { at, is_aside })
  }

  field
}

fn middle(rect: Rect) -> Point {
  Point { x: (rect.left + rect.right) / 2.0, y: (rect.top + rect.bottom) / 2.0 }
}

// Each tag and each horse on the verge has room of its own, within about two lengths.
fn expect_room_for_all(field: Field) {
  for course in [wide, compact] {
    var fixed = course.words + [dial.at(course.dial, scale: course.dial_scale)]
    var fitted = List<Rect>()
    for i, spot in arrange(course, field) {
      (horse, posed) = (field.horses[i], posed_at(course, field, Runner.all[i]))
      hooves = posed.plus(spot.shift)
      body = room_for(course, horse, hooves)
      if horse.is_aside { fitted.push(body) } else { fixed.push(body) }
      expect middle(body).distance_to(posed) < 200.0 and (horse.is_aside or hooves == posed)
      if not has_tag(horse) { continue }
      fitted.push(name_tag.at(hooves.plus(spot.tag)))
      expect hooves.plus(spot.tag).distance_to(middle(body)) < 200.0
    }

    for i, rect in fitted {
      expect course.holds(rect) and covered(rect, fixed) + covered(rect, fitted[..i]) < 1.0
    }
  }
}

test "there's room for all in any crowd" (seed: u16) {
  set_time_limit(120s)
  expect_room_for_all(crowd(1 + seed % 19, seed))
}

test "there's room for all in the tightest corners" {
  rail = with_horse(field_at(17, 0, 18, 16), :piston, Horse { at: 15, is_aside: true })
  var verge = field_at(0, 0, 0, 20)
  for (runner, at) in [(Runner.kettle, 17), (Runner.piston, 18), (Runner.cinder, 19)] {
    verge = with_horse(verge, runner, Horse { at, is_aside: true })
  }

  expect_room_for_all(each(rail, verge))
}

test "a horse that's alone on the verge stands beside its own place" {
  (course, at) = (each(wide, compact), each(1..20))
  field = with_horse(Field(), :kettle, Horse { at, is_aside: true })
  hooves = posed_at(course, field, :kettle).plus(arrange(course, field)[0].shift)
  body = middle(room_for(course, field.horse(:kettle), hooves))
  expect List.filled_by(21, place => place).min_by(place => peg_at(course, place).distance_to(body))
    == some(at)
}

test "a horse that's alone on the rail has its tag above it" {
  (course, at) = (each(wide, compact), each(1..20))
  expect arrange(course, field_at(at, 0, 0, 0))[0].tag.y < -81.0 * course.horse_scale
}
