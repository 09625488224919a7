// The turns of yours that are most worth a second look. Each is given by its place in the race.
import ./review { Note }

pub type Highlight = costliest | good_but_unlucky | poor_but_lucky

pub fn Highlight.find(self, notes: [Note]) -> Int? {
  candidates = List
    .filled_by(notes.size, i => i)
    .filter(i => notes[i].side() == :you and @strength(notes[i]) > 0)
  candidates.max_by(i => @strength(notes[i]))
}

// How good an example of this kind of highlight a turn is. It isn't one at all unless this is
// positive.
fn Highlight.strength(self, note: Note) -> Int {
  is_good = note.grade() is :best | :sound
  match self {
    :costliest => note.cost()
    :good_but_unlucky => if is_good { -note.luck() } else { 0 }
    :poor_but_lucky => if is_good or note.luck() < note.cost() { 0 } else { note.luck() }
  }
}
