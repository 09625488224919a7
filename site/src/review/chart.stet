// The chart of the ground that you gained through judgment and through luck, turn by turn.
import ./figures { signed }
import ./scale { Scale }
import ../rules/review { Note, running_gains }
import ../rules/search { Tenths }
import ../screen

const height = 250.0
const margin_top = 12.0
const margin_bottom = 24.0
const margin_left = 36.0
const margin_right = 12.0

data Plot { width: F64, turns: Int, scale: Scale }

fn Plot.x(self, turn: Int) -> F64 {
  margin_left + (@width - margin_left - margin_right) * F64(turn) / F64(max(@turns, 1))
}

fn Plot.y(self, value: Tenths) -> F64 {
  height - margin_bottom - (height - margin_top - margin_bottom) * @scale.share(value)
}

fn Plot.point(self, turn: Int, value: Tenths) -> Text {
  "{@x(turn).to_fixed(1)},{@y(value).to_fixed(1)}"
}

pub view Chart(notes: List<Note>, edit selected: Int) {
  live gains = running_gains(notes)
  live judgment = @gains.map(point => point.judgment)
  live luck = @gains.map(point => point.luck)
  live plot = Plot {
    width: if screen.is_phone { 380.0 } else { 790.0 },
    turns: notes.size,
    scale: Scale.around(@judgment + @luck),
  }

  <div class="legend">
    <h3>"Lengths gained on your rival"</h3>
    <span class="judgment"><i></i>"Judgment"</span>
    <span class="luck"><i></i>"Luck"</span>
    <span class="dots">"● your mistakes  ○ hiccups"</span>
  </div>
  <svg
    class="chart"
    viewBox="0 0 {@plot.width} {height}"
    role="img"
    aria-label="Judgment ends at {signed(@judgment[notes.size])} lengths, and luck at {signed(@luck[notes.size])}."
  >
    <Axes plot={@plot}/>
    <Line plot={@plot} values={@luck} kind="luck"/>
    <Line plot={@plot} values={@judgment} kind="judgment"/>
    for i, note in notes key i {
      if note.turn.hiccuped() {
        <circle class="luck hiccup" cx={@plot.x(i + 1)} cy={@plot.y(@luck[i + 1])} r="3.5"/>
      }
      if note.side() == :you and note.grade() == :mistake {
        <circle
          class="judgment mistake"
          cx={@plot.x(i + 1)}
          cy={@plot.y(@judgment[i + 1])}
          r="4.5"
        />
      }
      <rect
        class="turn"
        role="presentation"
        class.selected={i == @selected}
        x={@plot.x(i)}
        y={margin_top}
        width={@plot.x(1) - @plot.x(0)}
        height={height - margin_top - margin_bottom}
        on.click={@selected = i}
      />
    }
  </svg>
}

view Axes(plot: Plot) {
  live scale = plot.scale

  for step in 0..=(@scale.high - @scale.low) / @scale.step {
    value = @scale.low + step * @scale.step
    <line
      class="rule"
      class.zero={value == 0}
      x1={plot.x(0)}
      x2={plot.x(plot.turns)}
      y1={plot.y(value)}
      y2={plot.y(value)}
    />
    <text class="amount" x={margin_left - 6.0} y={plot.y(value) + 4.0}>
      {signed(value).replace(".0", "")}
    </text>
  }
  <text class="count" x={plot.x(0)} y={height - 6.0}>"Turn"</text>
  for tens in 1..=plot.turns / 10 {
    <text class="count" x={plot.x(10 * tens)} y={height - 6.0}>"{10 * tens}"</text>
  }
}

view Line(plot: Plot, values: List<Tenths>, kind: Literal) {
  live points = List.filled_by(values.size, turn => plot.point(turn, values[turn])).join(" ")

  <polygon class="area {kind}" points="{@points} {plot.point(plot.turns, 0)}"/>
  <polyline class="line {kind}" points={@points}/>
}
