// The picture of the race.
import ./course { Course }
import ./ground { Ground }
import ./pose { Pose }
import ./steam_horse { NameTag, SteamHorse }
import ../rules/field { Field }
import ../rules/horse { Horse, gate }
import ../rules/move { Runner }
import ../words { whereabouts }

pub view Track(course: Course, field: Field) {
  live poses = Runner.all.map(runner => pose.standing(runner, field.horse(runner)))

  // Horses that are lower down the picture are nearer, so they're drawn last.
  live far_to_near = Runner.all.sorted_by(runner => {
    course.point(@poses[Int(runner)].lengths, inward: @poses[Int(runner)].inward).y
      .to_int_clamped(0, 1000)
  })

  <svg viewBox="0 0 {course.width} {course.height}" role="img" aria-label={describe(field)}>
    <Ground course={course}/>
    for runner in @far_to_near key runner.name {
      <Figure
        course={course}
        runner={runner}
        horse={field.horse(runner)}
        pose={@poses[Int(runner)]}
      />
    }
  </svg>
}

view Figure(course: Course, runner: Runner, horse: Horse, pose: Pose) {
  live point = course.point(pose.lengths, inward: pose.inward)
  live facing = if course.faces_right(@point) { 1 } else { -1 }

  <g data-horse={runner.name} transform="translate({@point.text()}) scale({course.horse_scale})">
    <ellipse class="shadow" rx="34" ry="6"/>
    <g transform="translate(0 {-pose.lift}) scale({@facing} 1) rotate({pose.tilt})">
      <SteamHorse runner={runner} heat={horse.heat}/>
    </g>
    if gate < horse.at and not horse.is_home() {
      <g transform="translate({-14 * @facing} {-90.0 - pose.lift})">
        <NameTag runner={runner} heat={horse.heat}/>
      </g>
    }
  </g>
}

fn describe(field: Field) -> Text {
  Runner.all.map(runner => "{runner.label} is {whereabouts(field.horse(runner))}.").join(" ")
}
