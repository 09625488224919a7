// Chalk marks on the ground, which show what a move would do either way.
import ./course { Course }
import ./ground { along }
import ./pose { standing }
import ../rules/effects { blown_aside, setback }
import ../rules/field { Field, blast_reach }
import ../rules/horse { finish }
import ../rules/move { Move, Runner }

pub view Plan(course: Course, field: Field, move: Move) {
  live at = F64(field.horse(move.runner).at)
  live reach = F64(blast_reach) + 0.4

  <g class="plan {move.runner.name}">
    if move.order == :vent {
      <path
        class="blast"
        d={along(course, max(@at - @reach, 0.5), min(@at + @reach, F64(finish) - 0.5))}
      />
      for runner in blown_aside(field, move.runner) key runner.name {
        <Mark course={course} field={field} runner={runner} kind="blown"/>
      }
    } else {
      <Route
        course={course}
        from={field}
        to={field.after(move, false)}
        runner={move.runner}
        kind="stride"
      />
      if field.risk(move) > 0 and setback(field, move, true) is some(kick) {
        <Route
          course={course}
          from={field}
          to={field.after(move, true)}
          runner={kick.runner}
          kind="kick"
        />
      }
    }
  </g>
}

view Route(course: Course, from: Field, to: Field, runner: Runner, kind: Literal) {
  live start = standing(runner, from.horse(runner))
  live end = standing(runner, to.horse(runner))

  <path class="route {kind}" d={along(course, @start.lengths, @end.lengths)}/>
  <Mark course={course} field={to} runner={runner} kind={kind}/>
}

view Mark(course: Course, field: Field, runner: Runner, kind: Literal) {
  live point = course.point(standing(runner, field.horse(runner)).lengths)

  <ellipse
    class="mark {kind}"
    cx={@point.x}
    cy={@point.y - 4.0}
    rx={32.0 * course.horse_scale}
    ry="13"
  />
}
