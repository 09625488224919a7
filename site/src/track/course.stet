// The shape of the track: a rectangle with round corners, which is run counterclockwise.
import math { tau }
import ./rect { Rect }

// The lap is longer than the race, to leave room for the gate and the winners' enclosure.
const lap_lengths = 24.0

pub data Course {
  width: F64,
  height: F64,
  // The rail's own box, and the radius of its corners.
  left: F64,
  top: F64,
  across: F64,
  down: F64,
  radius: F64,
  // How far to the right of the bottom straight's middle the gate is.
  gate_shift: F64,
  horse_scale: F64,
  dial: Point,
  dial_scale: F64,
  // Where race_screen.css lays words over the infield.
  words: List<Rect> = [],
}

pub const wide = Course {
  width: 1200.0,
  height: 526.0,
  left: 75.0,
  top: 108.0,
  across: 1050.0,
  down: 360.0,
  radius: 170.0,
  gate_shift: 130.0,
  horse_scale: 1.0,
  dial: Point { x: 600.0, y: 272.0 },
  dial_scale: 1.0,
  words: [
    Rect { left: 208.0, top: 214.0, right: 506.0, bottom: 360.0 },
    Rect { left: 686.0, top: 214.0, right: 992.0, bottom: 333.0 },
  ],
}

pub const compact = Course {
  width: 640.0,
  height: 610.0,
  left: 62.0,
  top: 92.0,
  across: 516.0,
  down: 468.0,
  radius: 110.0,
  gate_shift: 118.0,
  horse_scale: 0.82,
  dial: Point { x: 320.0, y: 308.0 },
  dial_scale: 1.55,
}

pub data Point { x: F64, y: F64 }

pub fn Course.center(self) -> Point { Point { x: @left + @across / 2.0, y: @top + @down / 2.0 } }

// The point that's `lengths` from the gate, and `inward` from the rail toward the middle.
pub fn Course.point(self, lengths: F64, inward: F64 = 0.0) -> Point {
  straights = [@across - 2.0 * @radius, @down - 2.0 * @radius]
  bend = @radius * tau / 4.0
  lap = 2.0 * (straights[0] + straights[1]) + 4.0 * bend
  distance = straights[0] / 2.0 + @gate_shift + lengths * lap / lap_lengths

  // Each bend turns round a pivot, so walk the pivot along the straights.
  var left_to_go = distance - (distance / lap).floor() * lap
  var pivot = Point { x: @left + @radius, y: @top + @down - @radius }
  var heading = 0.0
  for side in 0..4 {
    run = min(left_to_go, straights[side % 2])
    pivot = Point { x: pivot.x + run * heading.cos(), y: pivot.y - run * heading.sin() }
    turned = min(left_to_go - run, bend)
    heading += turned / @radius
    left_to_go -= run + turned
  }

  reach = @radius - inward
  Point { x: pivot.x + reach * heading.sin(), y: pivot.y + reach * heading.cos() }
}

// Horses run to the right along the bottom, and back along the top.
pub fn Course.faces_right(self, point: Point) -> Bool { point.y > @center().y }

pub fn Course.holds(self, rect: Rect) -> Bool {
  0.0 <= rect.left and rect.right <= @width and 0.0 <= rect.top and rect.bottom <= @height
}

pub fn Point.plus(self, other: Point) -> Point { Point { x: @x + other.x, y: @y + other.y } }

pub fn Point.minus(self, other: Point) -> Point { Point { x: @x - other.x, y: @y - other.y } }

pub fn Point.toward(self, other: Point, part: F64) -> Point {
  Point { x: @x + (other.x - @x) * part, y: @y + (other.y - @y) * part }
}

pub fn Point.distance_to(self, other: Point) -> F64 {
  gap = other.minus(self)
  (gap.x * gap.x + gap.y * gap.y).sqrt()
}

pub fn Point.text(self) -> Text { "{@x.to_fixed(1)} {@y.to_fixed(1)}" }

test "the lap starts on the bottom straight, and is halfway round on the top one" {
  expect wide.point(0.0).text() == "730.0 468.0"
  expect wide.point(12.0).text() == "470.0 108.0"
  expect wide.point(12.0, inward: 50.0).text() == "470.0 158.0"
  expect wide.point(-1.0).text() == wide.point(23.0).text()
}

test "the places are evenly spaced" {
  (course, at) = (each(wide, compact), F64(each(0..20)))
  gap = course.point(at).distance_to(course.point(at + 1.0))
  expect 0.85 < gap / (course.horse_scale * 100.0) < 1.1
}
