// The picture of the race.
import ./course { Course }
import ./flourish { Flourish }
import ./ground { Ground }
import ./playback { Playback }
import ./pose { Pose, standing }
import ./steam_horse { NameTag, SteamHorse }
import ../rules/field { Field }
import ../rules/horse { Horse, gate }
import ../rules/move { Runner }
import ../words { whereabouts }

// `children` are drawn on the ground, under the horses.
pub view Track(course: Course, field: Field, playback: Playback? = none, children: view()) {
  live poses =
    Runner.all.map(runner => playback?.pose(runner) else standing(runner, field.horse(runner)))

  // Horses that are lower down the picture are nearer, so they're drawn last.
  live far_to_near = Runner.all.sorted_by(runner => depth(course, @poses[Int(runner)]))

  <svg viewBox="0 0 {course.width} {course.height}" role="img" aria-label={describe(field)}>
    <Ground course={course}/>
    children()
    for runner in @far_to_near key runner.name {
      <Figure
        course={course}
        runner={runner}
        horse={field.horse(runner)}
        pose={@poses[Int(runner)]}
        is_galloping={playback?.is_galloping(runner) else false}
      />
    }
    if playback is some(playing) { <Flourish course={course} playback={playing}/> }
  </svg>
}

// A horse that's leaping passes in front of those that it overtakes.
fn depth(course: Course, pose: Pose) -> Int {
  (course.point(pose.lengths, inward: pose.inward).y + pose.lift).to_int_clamped(0, 1000)
}

view Figure(course: Course, runner: Runner, horse: Horse, pose: Pose, is_galloping: Bool) {
  live point = course.point(pose.lengths, inward: pose.inward)
  live facing = if course.faces_right(@point) { 1 } else { -1 }

  <g data-horse={runner.name} transform="translate({@point.text()}) scale({course.horse_scale})">
    <ellipse class="shadow" rx="34" ry="6"/>
    <g transform="translate(0 {-pose.lift}) scale({@facing} 1) rotate({pose.tilt})">
      <SteamHorse runner={runner} heat={horse.heat} is_galloping={is_galloping}/>
    </g>
    if gate < horse.at and not horse.is_home() {
      <g transform="translate({-14 * @facing} {-90.0 - pose.lift})">
        <NameTag runner={runner} heat={horse.heat}/>
      </g>
    }
  </g>
}

fn describe(field: Field) -> Text {
  Runner.all.map(runner => "{runner.label} is {whereabouts(field.horse(runner))}.").join(" ")
}
