// The stewards' review of a race that has ended, whether it's this tab's or one in the form book.
import ./account { Account }
import ./chart { Chart }
import ./headline { headline, judgment_and_luck, summary }
import ./highlights { Highlights }
import ./inspector { Inspector }
import ./turn_table { TurnTable }
import ../book/book
import ../game/game
import ../rules/highlight { Highlight }
import ../rules/race { Race }
import ../rules/review { Note }
import ../rules/rival { Rival }
import ../words

// The notes are on the race's turns, and the children are the way on from here.
pub view Review(notes: List<Note>, race: Race, rival: Rival, children: view()) {
  var selected = Highlight.costliest.find(notes) else 0
  live ledger = review.ledger(notes)
  live is_given_up = race.field.winner() is none

  fn ride_again() {
    game.ride_again(rival, race, @selected)
    book.close()
    Window.focus("practice")
  }

  <div class="review report">
    <header class="bar">
      <div>
        <h2 class="report-title" tabindex="-1" autofocus>
          if @is_given_up { "You gave up" } else { {headline(@ledger)} }
        </h2>
        <p class="summary">
          if @is_given_up {
            {judgment_and_luck(@ledger)}
          } else {
            "{words.result(race.field, rival)} {summary(@ledger)}"
          }
        </p>
      </div>
      children()
    </header>
    <section class="panel" aria-label="The chart">
      <Chart notes={notes} selected={edit @selected}/>
    </section>
    <section class="panel" aria-label="The account">
      <Account notes={notes} ledger={@ledger} rival={rival.label}/>
    </section>
    <section class="panel whole" id="inspector" aria-label="One turn">
      <Highlights notes={notes} selected={edit @selected}/>
      <Inspector
        notes={notes}
        rival={rival.label}
        selected={edit @selected}
        on.ride_again={ride_again()}
      />
    </section>
    <section class="panel whole" aria-label="Every turn">
      <h3>"Every turn, and what you gained by it"</h3>
      <TurnTable
        notes={notes}
        rival={rival.label}
        on.pick={
          @selected = value
          Window.scroll_into_view("inspector")
        }
      />
    </section>
    <p class="method whole">
      "The stewards search four turns ahead, and weigh every spin at its odds. A choice costs whatever it falls short of the best one by, and is graded before the wheel is looked at. Luck is the gap between what the odds promised and what the wheel gave. Unforeseen is the remainder, such as what lay beyond the search."
    </p>
    <p class="method whole">
      "A move is a sure win if its rider can win within those four turns, counting that one, however the wheel falls and whatever the other side does. Every sure win is best, and costs nothing. Any other move on that turn costs what its expected margin falls short of the highest among them, but at least 0.1 lengths, and is graded by that as usual. The Engine always takes that highest sure win. A certain win that’s further off isn’t recognized."
    </p>
    <p class="method whole">
      "Sure wins aside, the best choice is the one with the best expected margin, which isn't always the one that's likeliest to win."
    </p>
  </div>
}
