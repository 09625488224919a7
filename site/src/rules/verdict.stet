// What the stewards make of a race as a whole.
import ./gains
import ./move { Side }
import ./review { Ledger, Note }

// Whichever did most for the winner. A tie goes to the one that's listed first.
pub type Cause = judgment | luck | unforeseen

pub data Verdict { winner: Side, cause: Cause, was_opposed: Bool }

pub fn verdict(ledger: Ledger) -> Verdict {
  (winner, sign) = if ledger.margin > 0 { (Side.you, 1) } else { (Side.rival, -1) }
  (judgment, luck) = (sign * ledger.judgment(), sign * ledger.luck())
  cause: Cause = if sign * ledger.unforeseen() > max(judgment, luck) {
    :unforeseen
  } else if judgment >= luck {
    :judgment
  } else {
    :luck
  }

  Verdict { winner, cause, was_opposed: min(judgment, luck) < 0 }
}

pub data Form { turns: Int, best_moves: Int, hiccups: Int, red_slots: Int }

pub fn form(notes: [Note], side: Side) -> Form {
  own = notes.filter(note => note.side() == side)
  Form {
    turns: own.size,
    best_moves: own.count(note => note.grade() == :best),
    hiccups: own.count(note => note.turn.hiccuped()),
    red_slots: own.sum(note => note.turn.decision.risk()),
  }
}

pub fn Form.tenths_of_hiccups_due(self) -> Int { gains.tenths_of_hiccups_due(@red_slots) }
