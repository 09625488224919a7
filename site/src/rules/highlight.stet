// The turns of yours that are most worth a second look. Each is given by its place in the race.
import ./review { Note }
import ./sure_win { passes_up_a_sure_win }

pub type Highlight = costliest | good_but_unlucky | poor_but_lucky

spec fn is_example(kind: Highlight, note: Note) -> Bool {
  note.side() == :you and match kind {
    :costliest => note.cost() > 0
    :good_but_unlucky => note.cost() <= 5
      and note.luck() < 0
      and not passes_up_a_sure_win(note.turn.decision.field, note.turn.decision.move)
    :poor_but_lucky => 5 < note.cost() <= note.luck()
  }
}

spec fn ground(kind: Highlight, note: Note) -> Int {
  if kind == :costliest { note.cost() } else { note.luck().abs() }
}

pub fn Highlight.find(self, notes: [Note]) -> Int? {
  claim if result is some(at) { 0 <= at < notes.size and is_example(self, notes[at]) }
  claim if result is none { notes.all(note => not is_example(self, note)) }
  claim if result is some(at) {
    every note in notes {
      if is_example(self, note) { ground(self, note) <= ground(self, notes[at]) }
    }
  }

  // However little it cost, you're never praised for a turn that passed up a sure win.
  claim if self == :good_but_unlucky and result is some(at) {
    not passes_up_a_sure_win(notes[at].turn.decision.field, notes[at].turn.decision.move)
  }

  candidates = List
    .filled_by(notes.size, i => i)
    .filter(i => notes[i].side() == :you and @strength(notes[i]) > 0)
  candidates.max_by(i => @strength(notes[i]))
}

// How good an example of this kind of highlight a turn is. It isn't one at all unless this is
// positive.
fn Highlight.strength(self, note: Note) -> Int {
  (choice, cost, luck) = (note.assessment, note.cost(), note.luck())
  match self {
    :costliest => cost
    :good_but_unlucky => if choice.is_good_call() { -luck } else { 0 }
    :poor_but_lucky => if choice.is_poor_call() and luck >= cost { luck } else { 0 }
  }
}
