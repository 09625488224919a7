// The drawing of the wheel. Its red slots come from the same test that decides a hiccup.
import math { tau }
import ./course { Course, Point }
import ./playback { ease_out }
import ../rules/horse { Risk, percent, slot_count }
import ../rules/turn { Slot, is_red }

const radius = 66.0

// The needle only shows once there's a slot for it to go to. `spun` is how far it has got.
pub view Dial(course: Course, risk: Risk, slot: Slot?, spun: F64 = 1.0) {
  <g class="dial" transform="translate({course.dial.text()}) scale({course.dial_scale})">
    <circle class="case" r={radius + 7.0}/>
    for each_slot in 0..slot_count {
      <path
        class="slot"
        class.red={is_red(each_slot, risk)}
        class.landed={spun >= 1.0 and slot == some(each_slot)}
        d={wedge(each_slot)}
      />
    }
    if slot is some(target) {
      <path
        class="needle"
        d="M -7 -30 L 0 {-radius + 3.0} L 7 -30 Z"
        transform="rotate({needle_degrees(target, spun).to_fixed(1)})"
      />
    }
    <circle class="hub" r="35"/>
    <text class="percent" y="4">"{percent(risk)}%"</text>
    <text class="caption" y="19">"hiccup"</text>
  </g>
}

// The needle goes twice round, and stops in the middle of its slot.
fn needle_degrees(slot: Slot, spun: F64) -> F64 {
  (720.0 + (F64(slot) + 0.5) * 360.0 / F64(slot_count)) * ease_out(spun)
}

fn wedge(slot: Int) -> Text {
  "M 0 0 L {edge(slot).text()} A {radius} {radius} 0 0 1 {edge(slot + 1).text()} Z"
}

fn edge(slot: Int) -> Point {
  angle = tau * F64(slot) / F64(slot_count)
  Point { x: radius * angle.sin(), y: -radius * angle.cos() }
}

expect wedge(0) == "M 0 0 L 0.0 -66.0 A 66 66 0 0 1 20.4 -62.8 Z"
expect needle_degrees(0, 1.0) == 729.0 and needle_degrees(19, 1.0) == 1071.0
