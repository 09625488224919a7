// The sums that a race's review and the form book both do.
import ./horse { slot_count }
import ./rounding { divide_rounded }
import ./search { Tenths }

// What you've gained on the rival, in a turn, a race or several races.
pub data Gains { judgment: Tenths = 0, luck: Tenths = 0 }

// The search only sees so far. This is the part of a margin that it can't put down to any choice
// or spin, along with the worth of moving first.
pub fn Gains.unforeseen_in(self, margin: Tenths) -> Tenths { margin - @judgment - @luck }

spec fn is_sum(point: Gains, steps: [Gains]) -> Bool {
  point.judgment == steps.sum(step => step.judgment) and point.luck == steps.sum(step => step.luck)
}

// A chart's points: zero, and then the totals after each step.
pub fn chart_points(steps: [Gains]) -> List<Gains> {
  claim result.size == steps.size + 1
  claim every count in 0..=steps.size { is_sum(result[count], steps[..count]) }

  var total = Gains {}
  var points: List<Gains> = [total]
  for done, step in steps {
    invariant points.size == done + 1 and total == points[done]

    // The points so far are already right, and adding one leaves them alone.
    invariant every count in 0..=done { is_sum(points[count], steps[..count]) }

    total.judgment += step.judgment
    total.luck += step.luck
    points.push(total)
  }

  points
}

// The hiccups that the odds promised, over spins that had this many red slots between them.
pub fn tenths_of_hiccups_due(red_slots: Int) -> Int { divide_rounded(10 * red_slots, slot_count) }
