// The only source of chance in the page. package.stet keeps it that way.
import ./horse { slot_count }
import ./turn { Decision, Turn }

// The wheel needs a finished decision, so there's no result for anybody to see before they choose.
pub fn spin(decision: Decision) -> Turn {
  // There's one draw, from all of the slots, and it stands.
  claim Random.below.calls.size == 1
  claim before Random.below(count) { count == slot_count }
  claim last Random.below returned drawn and result.slot == drawn
  claim result.decision == decision

  Turn { decision, slot: Random.below(slot_count) }
}
