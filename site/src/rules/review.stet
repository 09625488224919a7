// The stewards' account of a whole race. All of its totals are from your point of view.
import ./field { Field }
import ./gains { Gains, chart_points }
import ./grading { Assessment, Grade }
import ./move { Side }
import ./search { Tenths }
import ./turn { Turn }

pub type Note { pub readonly turn: Turn, pub readonly assessment: Assessment }
  claim @assessment.decision == @turn.decision

pub fn Note.new(turn: Turn) -> Note {
  claim result.turn == turn

  Note { turn, assessment: grading.assess(turn.decision) }
}

pub fn Note.side(self) -> Side { @turn.decision.side() }

pub fn Note.grade(self) -> Grade { @assessment.grade() }

// These two are for whoever took the turn.
pub fn Note.cost(self) -> Tenths { @assessment.cost() }

pub fn Note.luck(self) -> Tenths { @assessment.luck(@turn.hiccuped()) }

// However the wheel falls, the same decision gets the same grade, and costs the same.
pub proof fn the_spin_never_changes_a_grade(first: Turn, second: Turn) {
  require first.decision == second.decision
  claim if Note(first) returns one {
    if Note(second) returns other {
      one.grade() == other.grade()
        and one.cost() == other.cost()
        and one.gains().judgment == other.gains().judgment
    }
  }
}

// A note passes on the assessment's findings, and its luck is for the slot that came up.
pub proof fn a_note_reports_its_own_turn(note: Note) {
  spec chosen = note.assessment.chosen
  spec got = if note.turn.slot < chosen.risk { chosen.hiccup } else { chosen.clean }
  claim note.grade() == note.assessment.grade() and note.cost() == note.assessment.cost()
  claim note.luck() == got - chosen.expected()
}

pub fn Note.gains(self) -> Gains {
  spec sign = if is_yours(self) { 1 } else { -1 }
  claim result.judgment == -sign * @cost() and result.luck == sign * @luck()

  match @side() {
    :you => Gains { judgment: -@cost(), luck: @luck() }
    :rival => Gains { judgment: @cost(), luck: -@luck() }
  }
}

spec fn is_yours(note: Note) -> Bool { note.turn.decision.field.to_move == :you }

spec fn are_totals(gains: Gains, notes: [Note]) -> Bool {
  gains.judgment == notes.sum(note => note.gains().judgment)
    and gains.luck == notes.sum(note => note.gains().luck)
}

// The chart's points: your gains before the first turn, and then after each one.
pub fn running_gains(notes: [Note]) -> List<Gains> {
  claim result.size == notes.size + 1
  claim every count in 0..=notes.size { are_totals(result[count], notes[..count]) }

  chart_points(notes.map(note => note.gains()))
}

// Where the winning margin came from.
pub data Ledger {
  your_choices: Tenths,
  rival_choices: Tenths,
  your_spins: Tenths,
  rival_spins: Tenths,
  margin: Tenths,
}

pub fn Ledger.judgment(self) -> Tenths { @your_choices + @rival_choices }

pub fn Ledger.luck(self) -> Tenths { @your_spins + @rival_spins }

pub fn Ledger.unforeseen(self) -> Tenths {
  Gains { judgment: @judgment(), luck: @luck() }.unforeseen_in(@margin)
}

spec fn lengths_ahead(field: Field) -> Int {
  field.horse(:kettle).at
    + field.horse(:piston).at
    - field.horse(:cinder).at
    - field.horse(:rivet).at
}

pub fn ledger(notes: [Note]) -> Ledger {
  // It agrees with the end of the chart.
  claim are_totals(Gains { judgment: result.judgment(), luck: result.luck() }, notes)

  // Each line has one rider's turns, and only those.
  claim result.your_choices == notes.sum(note => if is_yours(note) { -note.cost() } else { 0 })
  claim result.rival_choices == notes.sum(note => if is_yours(note) { 0 } else { note.cost() })
  claim result.your_spins == notes.sum(note => if is_yours(note) { note.luck() } else { 0 })
  claim result.rival_spins == notes.sum(note => if is_yours(note) { 0 } else { -note.luck() })

  // You're never credited for a slip of your own, or blamed for one of the rival's.
  claim result.your_choices <= 0 <= result.rival_choices

  // The account adds up to how much further your horses got than the rival's.
  claim if notes.last() is some(final) {
    result.judgment() + result.luck() + result.unforeseen() == result.margin
      and result.margin == 10 * lengths_ahead(final.turn.outcome())
  }

  margin = 10 * (notes.last()?.turn.outcome().lead(:you) else 0)
  var totals = Ledger { your_choices: 0, rival_choices: 0, your_spins: 0, rival_spins: 0, margin }
  for note in notes {
    Gains { judgment, luck } = note.gains()
    if note.side() == :you {
      totals.your_choices += judgment
      totals.your_spins += luck
    } else {
      totals.rival_choices += judgment
      totals.rival_spins += luck
    }
  }

  totals
}
