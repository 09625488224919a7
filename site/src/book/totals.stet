// What the form book's reviewed races add up to.
import ./tally { Tally, latest_ten, total }
import ../review/figures { plain, signed, two_places }

pub view Totals(tallies: List<Tally>) {
  live sum = total(tallies)

  <dl class="totals">
    <Figure kind="major" name="Races" amount="{@sum.wins} won, {@sum.losses} lost"/>
    <Figure kind="major judgment" name="Judgment" amount={signed(@sum.judgment)}/>
    <Figure kind="major luck" name="Luck" amount={signed(@sum.luck)}/>
    <Figure name="Unforeseen" amount={signed(@sum.unforeseen())}/>
    <Figure kind="major margin" name="Your margin" amount={signed(@sum.margin)}/>
    <Figure
      name="Your hiccups"
      amount="{@sum.hiccups}, with {plain(@sum.tenths_of_hiccups_due())} expected"
    />
    <Figure
      name="Given away, all turns"
      amount={if @sum.turns > 0 { two_places(@sum.given_away()) } else { "–" }}
    />
    if latest_ten(tallies) is some(latest) {
      <Figure name="Given away, latest ten races" amount={two_places(latest.given_away())}/>
    }
  </dl>
}

view Figure(name: Str, amount: Str, kind: Literal = "minor") {
  <div class={kind}><dt>{name}</dt><dd>{amount}</dd></div>
}
