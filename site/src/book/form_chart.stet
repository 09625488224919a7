// The running totals of judgment and luck, race by race.
import ./listing { Numbered }
import ./tally { running_totals }
import ../report/plot { Legend, Lines, Plot, Tick }
import ../screen

const most_ticks = 10

fn ticks_for(races: [Numbered]) -> List<Tick> {
  numbers = races.filter(race => race.line.tally is not none).map(race => race.number)
  least_gap = max(numbers.size.ceil_div(most_ticks), 1)
  gap = if least_gap <= 5 { least_gap } else { 10 * least_gap.ceil_div(10) }
  List.filled_by(numbers.size / gap, i => {
    step = gap * (i + 1)
    Tick { step, number: numbers[step - 1] }
  })
}

pub view FormChart(races: List<Numbered>) {
  live gains = running_totals(listing.tallies(races))

  <Legend title="Lengths gained"/>
  <Lines
    plot={Plot.around(@gains, screen.is_phone)}
    gains={@gains}
    unit="Race"
    ticks={ticks_for(races)}
  />
}
