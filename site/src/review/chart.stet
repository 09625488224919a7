// The chart of the ground that you gained through judgment and through luck, turn by turn. The
// form book draws the same lines, race by race.
import ./figures { signed }
import ./scale { Scale }
import ../rules/gains { Gains }
import ../rules/review { Note, running_gains }
import ../rules/search { Tenths }
import ../screen

const height = 250.0
const margin_top = 12.0
const margin_bottom = 24.0
const margin_right = 12.0
const digit_width = 7.0

// A step is a turn in a review, and a race in the form book.
pub data Plot { width: F64, margin_left: F64, steps: Int, scale: Scale }

// A number on the axis along the bottom.
pub data Tick { key step: Int, number: Int }

pub fn Plot.around(gains: [Gains], is_phone: Bool) -> Plot {
  scale = Scale.around(gains.map(point => point.judgment) + gains.map(point => point.luck))
  digits = "{max(scale.high, -scale.low) / 10}".size
  Plot {
    width: if is_phone { 380.0 } else { 790.0 },
    margin_left: 36.0 + digit_width * F64(max(digits - 2, 0)),
    steps: gains.size - 1,
    scale,
  }
}

fn Plot.x(self, step: Int) -> F64 {
  @margin_left + (@width - @margin_left - margin_right) * F64(step) / F64(max(@steps, 1))
}

fn Plot.y(self, value: Tenths) -> F64 {
  height - margin_bottom - (height - margin_top - margin_bottom) * @scale.share(value)
}

fn Plot.point(self, step: Int, value: Tenths) -> Text {
  "{@x(step).to_fixed(1)},{@y(value).to_fixed(1)}"
}

fn ticks_for(turns: Int) -> List<Tick> {
  gap = if turns < 10 { 1 } else { 10 }
  List.filled_by(turns / gap, i => Tick { step: gap * (i + 1), number: gap * (i + 1) })
}

pub view Chart(notes: List<Note>, edit selected: Int) {
  live gains = running_gains(notes)
  live plot = Plot.around(@gains, screen.is_phone)

  <Legend title="Lengths gained on your rival">
    <span class="dots">"● your mistakes  ○ hiccups"</span>
  </Legend>
  <Lines plot={@plot} gains={@gains} unit="Turn" ticks={ticks_for(notes.size)}>
    for i, note in notes key i {
      if note.turn.hiccuped() {
        <circle class="luck hiccup" cx={@plot.x(i + 1)} cy={@plot.y(@gains[i + 1].luck)} r="3.5"/>
      }
      if note.side() == :you and note.grade() == :mistake {
        <circle
          class="judgment mistake"
          cx={@plot.x(i + 1)}
          cy={@plot.y(@gains[i + 1].judgment)}
          r="4.5"
        />
      }
      <rect
        class="turn"
        role="presentation"
        class.selected={i == @selected}
        x={@plot.x(i)}
        y={margin_top}
        width={@plot.x(1) - @plot.x(0)}
        height={height - margin_top - margin_bottom}
        on.click={@selected = i}
      />
    }
  </Lines>
}

pub view Legend(title: Str, children: view() = view() {}) {
  <div class="legend">
    <h3>{title}</h3>
    <span class="judgment"><i></i>"Judgment"</span>
    <span class="luck"><i></i>"Luck"</span>
    children()
  </div>
}

pub view Lines(
  plot: Plot,
  gains: List<Gains>,
  unit: Str,
  ticks: List<Tick>,
  children: view() = view() {},
) {
  live end = gains[plot.steps]

  <svg
    class="chart"
    viewBox="0 0 {plot.width} {height}"
    role="img"
    aria-label="Judgment ends at {signed(@end.judgment)} lengths, and luck at {signed(@end.luck)}."
  >
    <Axes plot={plot} unit={unit} ticks={ticks}/>
    <Line plot={plot} values={gains.map(point => point.luck)} kind="luck"/>
    <Line plot={plot} values={gains.map(point => point.judgment)} kind="judgment"/>
    children()
  </svg>
}

view Axes(plot: Plot, unit: Str, ticks: List<Tick>) {
  live scale = plot.scale

  for step in 0..=(@scale.high - @scale.low) / @scale.step {
    value = @scale.low + step * @scale.step
    <line
      class="rule"
      class.zero={value == 0}
      x1={plot.x(0)}
      x2={plot.x(plot.steps)}
      y1={plot.y(value)}
      y2={plot.y(value)}
    />
    <text class="amount" x={plot.margin_left - 6.0} y={plot.y(value) + 4.0}>
      {signed(value).replace(".0", "")}
    </text>
  }
  <text class="count" x={plot.x(0)} y={height - 6.0}>{unit}</text>
  for tick in ticks {
    <text class="count" x={plot.x(tick.step)} y={height - 6.0}>"{tick.number}"</text>
  }
}

view Line(plot: Plot, values: List<Tenths>, kind: Literal) {
  live points = List.filled_by(values.size, step => plot.point(step, values[step])).join(" ")

  <polygon class="area {kind}" points="{@points} {plot.point(plot.steps, 0)}"/>
  <polyline class="line {kind}" points={@points}/>
}
