// The parts of the picture that never move.
import ./course { Course, Point }
import ../rules/horse { finish }

const half_width = 36.0

pub view Ground(course: Course) {
  <Lap course={course} outward={half_width + 12.0} part="rim"/>
  <Lap course={course} outward={half_width + 6.0} part="lamps"/>
  <Lap course={course} outward={half_width} part="dirt"/>
  <Lap course={course} outward={-half_width} part="verge"/>
  <Lap course={course} outward={-half_width - 42.0} part="infield"/>
  <path class="enclosure" d={along(course, F64(finish) - 0.5, 23.5 + 1.0)}/>
  for place in 1..finish {
    number = number_at(course, place)
    if place > 1 {
      <path class="divider" d={across(course, F64(place) - 0.5)}/>
    }
    <text class="number" x={number.x} y={number.y}>"{place}"</text>
  }
  <path class="start-line" d={across(course, 0.5)}/>
  <path class="finish-line" d={across(course, F64(finish) - 0.5)}/>
  <path class="finish-checks" d={across(course, F64(finish) - 0.5)}/>
  <Sign course={course} lengths={-0.5} words="GATE"/>
  <Sign course={course} lengths={F64(finish) + 0.7} words="HOME"/>
}

pub fn number_at(course: Course, place: Int) -> Point {
  course.point(F64(place)).plus(Point { x: 0.0, y: 24.0 })
}

// Where a horse on the verge is tethered, at the edge of its place on the track.
pub fn peg_at(course: Course, place: Int) -> Point {
  course.point(F64(place), inward: half_width - 2.0)
}

view Lap(course: Course, outward: F64, part: Literal) {
  <rect
    class={part}
    pathLength="110"
    x={course.left - outward}
    y={course.top - outward}
    width={course.across + 2.0 * outward}
    height={course.down + 2.0 * outward}
    rx={course.radius + outward}
  />
}

view Sign(course: Course, lengths: F64, words: Str) {
  <g transform="translate({course.point(lengths, inward: -half_width - 5.0).text()})">
    <rect class="sign" x="-36" y="-9" width="72" height="18" rx="4"/>
    <text class="sign-words" y="5">{words}</text>
  </g>
}

fn across(course: Course, lengths: F64) -> Text {
  "M {course.point(lengths, inward: half_width).text()} L {course.point(lengths, inward: -half_width).text()}"
}

// A path that follows the rail.
pub fn along(course: Course, from: F64, to: F64) -> Text {
  points = List.filled_by(33, step => course.point(from + (to - from) * F64(step) / 32.0).text())
  "M {points.join(" L ")}"
}
