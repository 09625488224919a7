// Draws the lines of judgment and luck, for a review's chart and for the form book's.
import ./figures { signed }
import ./scale { Scale }
import ../rules/gains { Gains }
import ../rules/search { Tenths }

const height = 250.0
const margin_top = 12.0
const margin_bottom = 24.0
const margin_right = 12.0
const digit_width = 7.0

// A step is a turn in a review, and a race in the form book.
pub data Plot { width: F64, margin_left: F64, steps: Int, scale: Scale }

// A number on the axis along the bottom.
pub data Tick { key step: Int, number: Int }

pub fn Plot.around(gains: [Gains], is_phone: Bool) -> Plot {
  scale = Scale.around(gains.map(point => point.judgment) + gains.map(point => point.luck))
  digits = "{max(scale.high, -scale.low) / 10}".size
  Plot {
    width: if is_phone { 380.0 } else { 790.0 },
    margin_left: 36.0 + digit_width * F64(max(digits - 2, 0)),
    steps: gains.size - 1,
    scale,
  }
}

pub fn Plot.x(self, step: Int) -> F64 {
  @margin_left + (@width - @margin_left - margin_right) * F64(step) / F64(max(@steps, 1))
}

pub fn Plot.y(self, value: Tenths) -> F64 {
  height - margin_bottom - (height - margin_top - margin_bottom) * @scale.share(value)
}

fn Plot.point(self, step: Int, value: Tenths) -> Text {
  "{@x(step).to_fixed(1)},{@y(value).to_fixed(1)}"
}

pub view Legend(title: Str, children: view() = view() {}) {
  <div class="legend">
    <h3>{title}</h3>
    <span class="judgment"><i></i>"Judgment"</span>
    <span class="luck"><i></i>"Luck"</span>
    children()
  </div>
}

pub view Lines(
  plot: Plot,
  gains: List<Gains>,
  unit: Str,
  ticks: List<Tick>,
  children: view() = view() {},
) {
  live end = gains[plot.steps]

  <svg
    class="chart"
    viewBox="0 0 {plot.width} {height}"
    role="img"
    aria-label="Judgment ends at {signed(@end.judgment)} lengths, and luck at {signed(@end.luck)}."
  >
    <Axes plot={plot} unit={unit} ticks={ticks}/>
    <Line plot={plot} values={gains.map(point => point.luck)} kind="luck"/>
    <Line plot={plot} values={gains.map(point => point.judgment)} kind="judgment"/>
    children()
  </svg>
}

// The whole height of the plot, over the step at this index.
pub view Band(plot: Plot, index: Int, ...rect) {
  <rect
    x={plot.x(index)}
    y={margin_top}
    width={plot.x(1) - plot.x(0)}
    height={height - margin_top - margin_bottom}
    ...
  />
}

view Axes(plot: Plot, unit: Str, ticks: List<Tick>) {
  live scale = plot.scale

  for step in 0..=(@scale.high - @scale.low) / @scale.step {
    value = @scale.low + step * @scale.step
    <line
      class="rule"
      class.zero={value == 0}
      x1={plot.x(0)}
      x2={plot.x(plot.steps)}
      y1={plot.y(value)}
      y2={plot.y(value)}
    />
    <text class="amount" x={plot.margin_left - 6.0} y={plot.y(value) + 4.0}>
      {signed(value).replace(".0", "")}
    </text>
  }
  <text class="count" x={plot.x(0)} y={height - 6.0}>{unit}</text>
  for tick in ticks {
    <text class="count" x={plot.x(tick.step)} y={height - 6.0}>"{tick.number}"</text>
  }
}

view Line(plot: Plot, values: List<Tenths>, kind: Literal) {
  live points = List.filled_by(values.size, step => plot.point(step, values[step])).join(" ")

  <polygon class="area {kind}" points="{@points} {plot.point(plot.steps, 0)}"/>
  <polyline class="line {kind}" points={@points}/>
}
