// The sum that leads from choices and spins to the winning margin.
import ./figures { plain, signed }
import ../rules/review { Ledger, Note }
import ../rules/search { Tenths }
import ../rules/verdict { Form, form }

pub view Account(notes: List<Note>, ledger: Ledger, rival: Str) {
  live yours = form(notes, :you)
  live theirs = form(notes, :rival)

  <dl class="account">
    <Total kind="judgment" name="Judgment" amount={ledger.judgment()}/>
    <Part name="Your choices" detail={accuracy(@yours)} amount={ledger.your_choices}/>
    <Part name="{rival}’s choices" detail={accuracy(@theirs)} amount={ledger.rival_choices}/>
    <Total kind="luck" name="Luck" amount={ledger.luck()}/>
    <Part name="Your spins" detail={fortune(@yours)} amount={ledger.your_spins}/>
    <Part name="{rival}’s spins" detail={fortune(@theirs)} amount={ledger.rival_spins}/>
    <div class="rest">
      <dt>"Unforeseen " <small>"and going first"</small></dt>
      <dd>{signed(ledger.unforeseen())}</dd>
    </div>
    <Total kind="margin" name="Your margin" amount={ledger.margin}/>
  </dl>
}

view Total(kind: Literal, name: Str, amount: Tenths) {
  <div class="total {kind}"><dt>{name}</dt><dd>{signed(amount)}</dd></div>
}

view Part(name: Str, detail: Str, amount: Tenths) {
  <div class="part"><dt>"{name} " <small>{detail}</small></dt><dd>{signed(amount)}</dd></div>
}

fn accuracy(form: Form) -> Text { "{form.best_moves} of {form.turns} best" }

fn fortune(form: Form) -> Text {
  "{form.hiccups.with_noun("hiccup", "hiccups")}, {plain(form.tenths_of_hiccups_due())} expected"
}
