// The picture of the race.
import ./arrangement { Spot, arrange, has_tag }
import ./course { Course, Point }
import ./flourish { Flourish }
import ./ground { Ground, peg_at }
import ./playback { Playback }
import ./pose { Pose, standing }
import ./steam_horse { NameTag, SteamHorse }
import ../rules/field { Field }
import ../rules/horse { Horse }
import ../rules/move { Runner }
import ../words { whereabouts }

// A horse as it's drawn at this moment.
data Placed {
  runner: Runner,
  horse: Horse,
  pose: Pose,
  spot: Spot,
  hooves: Point,
  is_galloping: Bool,
}

// `children` are drawn on the ground, under the horses.
pub view Track(course: Course, field: Field, playback: Playback? = none, children: view()) {
  live next_field = playback?.turn.outcome() else field
  live spots = arrange(course, field)
  live next_spots = arrange(course, @next_field)
  live figures = Runner.all.map(runner => {
    horse = field.horse(runner)
    pose = playback?.pose(runner) else standing(runner, horse)
    spot = @spots[Int(runner)].toward(@next_spots[Int(runner)], playback?.moved() else 0.0)
    hooves = course.point(pose.lengths, inward: pose.inward).plus(spot.shift)
    Placed {
      runner,
      horse,
      pose,
      spot,
      hooves,
      is_galloping: playback?.is_galloping(runner) else false,
    }
  })

  <svg viewBox="0 0 {course.width} {course.height}" role="img" aria-label={describe(field)}>
    <Ground course={course}/>
    children()
    for figure in @figures key figure.runner.name { <Ties course={course} figure={figure}/> }
    for figure in @figures.sorted_by(depth) key figure.runner.name {
      <Figure course={course} figure={figure}/>
    }
    for figure in @figures key figure.runner.name {
      if has_tag(figure.horse) {
        <g transform="translate({figure.tag().text()})">
          <NameTag runner={figure.runner} horse={figure.horse}/>
        </g>
      }
    }
    if playback is some(playing) { <Flourish course={course} playback={playing}/> }
  </svg>
}

// Horses that are lower down the picture are nearer, so they're drawn last. One that's leaping
// passes in front of those that it overtakes.
fn depth(figure: Placed) -> Int { (figure.hooves.y + figure.pose.lift).to_int_clamped(0, 1000) }

fn Placed.boiler(self) -> Point {
  @hooves.minus(Point { x: 0.0, y: 38.0 * @spot.scale + @pose.lift })
}

fn Placed.tag(self) -> Point {
  @hooves.plus(@spot.tag).minus(Point { x: 0.0, y: @pose.lift })
}

// A string holds each tag to its horse, and a horse on the verge is tethered to a peg at its place.
view Ties(course: Course, figure: Placed) {
  live peg = peg_at(course, figure.horse.at)

  <g class="ties {figure.runner.name}">
    if has_tag(figure.horse) {
      <path class="string" d="M {figure.boiler().text()} L {figure.tag().text()}"/>
    }
    if figure.horse.is_aside and not figure.is_galloping {
      <g class="tether">
        <path d="M {figure.boiler().text()} L {@peg.text()}"/>
        <circle cx={@peg.x} cy={@peg.y} r="5"/>
      </g>
    }
  </g>
}

view Figure(course: Course, figure: Placed) {
  live pose = figure.pose
  live facing = if course.faces_right(course.point(@pose.lengths, inward: @pose.inward)) {
    1
  } else {
    -1
  }

  <g
    data-horse={figure.runner.name}
    transform="translate({figure.hooves.text()}) scale({figure.spot.scale})"
  >
    <ellipse class="shadow" rx="34" ry="6"/>
    <g transform="translate(0 {-@pose.lift}) scale({@facing} 1) rotate({@pose.tilt})">
      <SteamHorse
        runner={figure.runner}
        heat={figure.horse.heat}
        is_galloping={figure.is_galloping}
      />
    </g>
  </g>
}

fn describe(field: Field) -> Text {
  Runner.all.map(runner => "{runner.label} is {whereabouts(field.horse(runner))}.").join(" ")
}
