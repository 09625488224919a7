// A plot's vertical axis.
import ../rules/search { Tenths }

// It always takes in zero, and its ends are whole numbers of steps.
pub data Scale { low: Tenths, high: Tenths, step: Tenths }

const most_steps = 6

pub fn Scale.around(values: [Tenths]) -> Scale {
  claim result.low <= 0 <= result.high and result.low < result.high
  claim every value in values { result.low <= value <= result.high }

  (least, most) = (min(values.min() else 0, 0), max(values.max() else 0, 1))
  step = round_step((most - least).ceil_div(most_steps))
  Scale { low: least.floor_div(step) * step, high: most.ceil_div(step) * step, step }
}

fn round_step(least: Tenths) -> Tenths {
  claim result > 0

  // A form book can run to thousands of lengths.
  if least > 500 { return 10 * round_step(least.ceil_div(10)) }
  if least <= 10 { 10 } else if least <= 20 { 20 } else { least.ceil_div(50) * 50 }
}

// How far up the axis a value is, from 0 to 1.
pub fn Scale.share(self, value: Tenths) -> F64 { F64(value - @low) / F64(@high - @low) }

expect Scale.around([]) == Scale { low: 0, high: 10, step: 10 }
expect Scale.around([-31, 174]) == Scale { low: -50, high: 200, step: 50 }
expect Scale.around([-31, 54_000]) == Scale { low: -10_000, high: 60_000, step: 10_000 }
