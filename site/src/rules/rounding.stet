// Halves round away from zero, so that a gain and an equal loss round to the same size.
pub fn divide_rounded(number: Int, divisor: Int) -> Int {
  require divisor > 0
  claim 2 * (result * divisor - number).abs() <= divisor

  (number + (if number < 0 { -divisor } else { divisor }) / 2) / divisor
}

expect [14, 15, -14, -15].map(number => divide_rounded(number, 10)) == [1, 2, -1, -2]
