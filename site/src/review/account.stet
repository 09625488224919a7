// The sum that leads from choices and spins to the winning margin.
import ../report/figures { plain, signed }
import ../report/sums { Sum, Sums }
import ../rules/review { Ledger, Note }
import ../rules/search { Tenths }
import ../rules/verdict { Form, form }

pub view Account(notes: List<Note>, ledger: Ledger, rival: Str) {
  live yours = form(notes, :you)
  live theirs = form(notes, :rival)

  <Sums class="account">
    <Sum class="total judgment" name="Judgment" amount={signed(ledger.judgment())}/>
    <Part name="Your choices" detail={accuracy(@yours)} amount={ledger.your_choices}/>
    <Part name="{rival}’s choices" detail={accuracy(@theirs)} amount={ledger.rival_choices}/>
    <Sum class="total luck" name="Luck" amount={signed(ledger.luck())}/>
    <Part name="Your spins" detail={fortune(@yours)} amount={ledger.your_spins}/>
    <Part name="{rival}’s spins" detail={fortune(@theirs)} amount={ledger.rival_spins}/>
    <Sum
      class="rest"
      name="Unforeseen"
      detail="and going first"
      amount={signed(ledger.unforeseen())}
    />
    <Sum class="total margin" name="Your margin" amount={signed(ledger.margin)}/>
  </Sums>
}

view Part(name: Str, detail: Str, amount: Tenths) {
  <Sum class="part" name={name} detail={detail} amount={signed(amount)}/>
}

fn accuracy(form: Form) -> Text { "{form.best_moves} of {form.turns} best" }

fn fortune(form: Form) -> Text {
  "{form.hiccups.with_noun("hiccup", "hiccups")}, {plain(form.tenths_of_hiccups_due())} expected"
}
