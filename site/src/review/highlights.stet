// Shortcuts to the turns that are most worth a second look.
import ../report/figures { plain }
import ../rules/highlight { Highlight }
import ../rules/review { Note }

pub view Highlights(notes: List<Note>, edit selected: Int) {
  <div class="highlights">
    for kind in Highlight.all key kind.name {
      at = kind.find(notes) else continue
      <button class="plain" aria-pressed={at == @selected} on.click={@selected = at}>
        <b>{title(kind)}</b>
        <span>"Turn {at + 1}: {detail(kind, notes[at])}"</span>
      </button>
    }
  </div>
}

table title(kind: Highlight) -> Str {
  :costliest        => "Your costliest choice"
  :good_but_unlucky => "Good call, bad spin"
  :poor_but_lucky   => "Got away with it"
}

fn detail(kind: Highlight, note: Note) -> Text {
  match kind {
    :costliest => "gave away {plain(note.cost())} lengths"
    :good_but_unlucky => "the wheel took {plain(note.luck())} lengths"
    :poor_but_lucky => "gave away {plain(note.cost())}, and the wheel paid {plain(note.luck())}"
  }
}
