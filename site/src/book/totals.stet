// What the form book's reviewed races add up to.
import ./tally { Tally, latest_ten, total }
import ../report/figures { plain, signed, two_places }
import ../report/sums { Sum, Sums }

pub view Totals(tallies: List<Tally>) {
  live sum = total(tallies)

  <Sums class="totals">
    <Sum class="total" name="Races" amount="{@sum.wins} won, {@sum.losses} lost"/>
    <Sum class="total judgment" name="Judgment" amount={signed(@sum.judgment)}/>
    <Sum class="total luck" name="Luck" amount={signed(@sum.luck)}/>
    <Sum name="Unforeseen" amount={signed(@sum.unforeseen())}/>
    <Sum class="total margin" name="Your margin" amount={signed(@sum.margin)}/>
    <Sum
      name="Your hiccups"
      amount="{@sum.hiccups}, with {plain(@sum.tenths_of_hiccups_due())} expected"
    />
    <Sum
      name="Given away, all turns"
      amount={if @sum.turns > 0 { two_places(@sum.given_away()) } else { "–" }}
    />
    if latest_ten(tallies) is some(latest) {
      <Sum name="Given away, latest ten races" amount={two_places(latest.given_away())}/>
    }
  </Sums>
}
