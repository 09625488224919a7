// The steam and the lettering that go with a hiccup or a vent.
import math { tau }
import ./course { Course }
import ./playback { Playback, ease_out }

pub view Flourish(course: Course, playback: Playback) {
  live move = playback.turn.decision.move
  live pose = playback.pose(@move.runner)
  live part = playback.moved()

  // The lettering goes toward the infield, where it neither hides the horse nor leaves the picture.
  live burst_at = if course.point(@pose.lengths).x < course.center().x {
    "85 -60"
  } else {
    "-85 -60"
  }

  <g
    class="flourish"
    transform="translate({course.point(@pose.lengths, inward: @pose.inward).text()}) scale({course.horse_scale})"
    opacity={min(4.0 * (1.0 - @part), 1.0)}
  >
    if @move.order == :vent {
      <Cloud spread={190.0 * ease_out(@part)}/>
    } else if playback.turn.hiccuped() and not playback.is_spinning() {
      <Cloud spread={60.0 * ease_out(@part)}/>
      <g transform="translate({@burst_at}) rotate(-8) scale({0.8 * ease_out(min(4.0 * @part, 1.0))})">
        <path class="burst" d={star()}/>
        <text y="10">"HIC!"</text>
      </g>
    }
  </g>
}

view Cloud(spread: F64) {
  for puff in 0..16 {
    angle = tau * F64(puff) / 16.0
    reach = if puff % 2 == 0 { spread } else { 0.65 * spread }
    <circle
      class="puff"
      cx={reach * angle.cos()}
      cy={0.45 * reach * angle.sin() - 35.0}
      r={6.0 + reach / 7.0}
    />
  }
}

fn star() -> Text {
  corners = List.filled_by(24, corner => {
    (angle, reach) = (tau * F64(corner) / 24.0, if corner % 2 == 0 { 58.0 } else { 40.0 })
    "{(reach * angle.cos()).to_fixed(0)} {(0.65 * reach * angle.sin()).to_fixed(0)}"
  })

  "M {corners.join(" L ")} Z"
}
