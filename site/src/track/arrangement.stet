// Finds room for the horses on the verge, and for every name tag.
//
// A bend has less room on its inside, and any number of horses can share a place there. So each of
// these goes as near as it can to where it belongs, without covering anything that's there already.
import ./course { Course, Point }
import ./ground { number_at, peg_at }
import ./pose { standing }
import ./rect { Rect }
import ../rules/field { Field }
import ../rules/horse { Horse, finish, gate }
import ../rules/move { Runner }

const verge_scale = 0.48

// What each drawing takes up, around its own origin.
const upright_horse = Rect { left: -50.0, top: -81.0, right: 50.0, bottom: 1.0 }
const rearing_horse = Rect { left: -60.0, top: -92.0, right: 60.0, bottom: 8.0 }
const name_tag = Rect { left: -42.0, top: -13.5, right: 42.0, bottom: 11.5 }
const number = Rect { left: -11.0, top: -15.0, right: 11.0, bottom: 2.0 }
const peg = Rect { left: -6.0, top: -6.0, right: 6.0, bottom: 6.0 }
const dial = Rect { left: -74.0, top: -74.0, right: 74.0, bottom: 74.0 }

// How far a horse is moved from where its pose puts it, and how far its tag is from its hooves.
pub data Spot { shift: Point, scale: F64, tag: Point }

pub fn has_tag(horse: Horse) -> Bool { gate < horse.at < finish }

// A spot for each runner, in order.
pub fn arrange(course: Course, field: Field) -> List<Spot> {
  var hooves = Runner.all.map(runner => posed_at(course, field, runner))
  var taken = course.words + [dial.at(course.dial, scale: course.dial_scale)]
  for i, horse in field.horses {
    if not horse.is_aside { taken.push(room_for(course, horse, hooves[i])) }
  }

  for i, horse in field.horses {
    if not horse.is_aside { continue }
    hooves[i] = room_on_the_verge(course, horse, taken)
    taken.push(room_for(course, horse, hooves[i]))
  }

  marks = List.filled_by(finish - 1, i => number.at(number_at(course, i + 1)))
    + field.horses.filter(horse => horse.is_aside).map(horse => peg.at(peg_at(course, horse.at)))
  var spots = List<Spot>()
  for i, runner in Runner.all {
    horse = field.horse(runner)
    tag = room_for_a_tag(course, room_for(course, horse, hooves[i]), taken, marks)
    if has_tag(horse) { taken.push(name_tag.at(tag)) }
    spots.push(Spot {
      shift: hooves[i].minus(posed_at(course, field, runner)),
      scale: if horse.is_aside { verge_scale } else { course.horse_scale },
      tag: tag.minus(hooves[i]),
    })
  }

  spots
}

fn posed_at(course: Course, field: Field, runner: Runner) -> Point {
  pose = standing(runner, field.horse(runner))
  course.point(pose.lengths, inward: pose.inward)
}

fn room_for(course: Course, horse: Horse, hooves: Point) -> Rect {
  if horse.is_aside {
    rearing_horse.at(hooves, scale: verge_scale)
  } else {
    upright_horse.at(hooves, scale: course.horse_scale)
  }
}

// It may go along the verge or into the infield, but never onto the track.
fn room_on_the_verge(course: Course, horse: Horse, taken: [Rect]) -> Point {
  wanted = hooves_under(course.point(F64(horse.at), inward: pose.verge))
  var choices = List<Point>()
  for tenths in -35..=35 {
    for inward in 0..=80 by 5 {
      lengths = F64(horse.at) + F64(tenths) / 10.0
      choices.push(hooves_under(course.point(lengths, inward: pose.verge + F64(inward))))
    }
  }

  cheapest(choices, hooves => {
    covered(room_for(course, horse, hooves), taken) * 100.0 + hooves.distance_to(wanted)
  })
}

fn hooves_under(middle: Point) -> Point {
  Point {
    x: middle.x,
    y: middle.y - verge_scale * (rearing_horse.top + rearing_horse.bottom) / 2.0,
  }
}

// A tag is best just above its horse, and will go a little further to leave the ground's marks in
// sight.
fn room_for_a_tag(course: Course, body: Rect, taken: [Rect], marks: [Rect]) -> Point {
  above = Point { x: (body.left + body.right) / 2.0, y: body.top - name_tag.bottom }
  middle = Point { x: above.x, y: (body.top + body.bottom) / 2.0 - 10.0 }
  var choices = List<Point>()
  for x in -160..=160 by 8 {
    for y in -128..=192 by 8 {
      choice = Point { x: above.x + F64(x), y: above.y + F64(y) }
      if course.holds(name_tag.at(choice)) { choices.push(choice) }
    }
  }

  cheapest(choices, choice => {
    tag = name_tag.at(choice)
    covered(tag, taken) * 100.0 + covered(tag, marks) * 0.3 + choice.distance_to(middle)
  })
}

fn covered(rect: Rect, others: [Rect]) -> F64 { others.sum(other => rect.shared_area(other)) }

fn cheapest(choices: [Point], cost: fn(Point) -> F64) -> Point {
  choices.min_by(cost) else panic("there's always a choice")
}

// From `self` at 0, to `other` at 1.
pub fn Spot.toward(self, other: Spot, part: F64) -> Spot {
  Spot {
    shift: @shift.toward(other.shift, part),
    scale: @scale + (other.scale - @scale) * part,
    tag: @tag.toward(other.tag, part),
  }
}
