// Where and how each horse is drawn.
import ../rules/horse { Horse, finish, gate }
import ../rules/move { Runner }

pub data Pose {
  lengths: F64,
  inward: F64 = 0.0,
  // How far it's off the ground, and how many degrees its nose is down.
  lift: F64 = 0.0,
  tilt: F64 = 0.0,
}

pub const verge = 64.0

// Horses that share the gate or the enclosure stand a little apart.
pub fn standing(runner: Runner, horse: Horse) -> Pose {
  row = F64(Int(runner) % 2)
  lane = if runner.side == :you { -22.0 } else { 26.0 }
  if horse.at == gate {
    return Pose { lengths: -row * 0.95 - lane / 200.0, inward: lane }
  }

  if horse.at == finish {
    return Pose { lengths: F64(finish) + row * 0.95 + 0.2 - lane / 200.0, inward: lane }
  }

  if horse.is_aside {
    return Pose { lengths: F64(horse.at), inward: verge, tilt: -14.0 }
  }

  Pose { lengths: F64(horse.at) }
}
