// The review's chart of the ground that you gained through judgment and through luck, turn by turn.
import ../report/plot { Band, Legend, Lines, Plot, Tick }
import ../rules/review { Note, running_gains }
import ../screen

fn ticks_for(turns: Int) -> List<Tick> {
  gap = if turns < 10 { 1 } else { 10 }
  List.filled_by(turns / gap, i => Tick { step: gap * (i + 1), number: gap * (i + 1) })
}

pub view Chart(notes: List<Note>, edit selected: Int) {
  live gains = running_gains(notes)
  live plot = Plot.around(@gains, screen.is_phone)

  <Legend title="Lengths gained on your rival">
    <span class="dots">"● your mistakes  ○ hiccups"</span>
  </Legend>
  <Lines plot={@plot} gains={@gains} unit="Turn" ticks={ticks_for(notes.size)}>
    for i, note in notes key i {
      if note.turn.hiccuped() {
        <circle class="luck hiccup" cx={@plot.x(i + 1)} cy={@plot.y(@gains[i + 1].luck)} r="3.5"/>
      }
      if note.side() == :you and note.grade() == :mistake {
        <circle
          class="judgment mistake"
          cx={@plot.x(i + 1)}
          cy={@plot.y(@gains[i + 1].judgment)}
          r="4.5"
        />
      }
      <Band
        plot={@plot}
        index={i}
        class="turn"
        role="presentation"
        class.selected={i == @selected}
        on.click={@selected = i}
      />
    }
  </Lines>
}
