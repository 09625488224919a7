// The dialogs for starting a race and for reading the rules.
import widgets/dialog
import ./book/book
import ./game/game
import ./game/on_track
import ./game/own_practice
import ./game/own_race
import ./rules/rival { Rival }

pub view NewRaceDialog(on.close) {
  <dialog.Dialog aria-label="Choose a rival" on.close={on.close()}>
    <h2>"Choose a rival"</h2>
    if own_race.is_under_way and own_practice.saved is not none {
      <p>
        <strong>"This gives up the race that you left for this practice."</strong>
        " That race goes in the form book as a loss, and the practice doesn’t count."
      </p>
    } else if own_race.is_under_way {
      <p>
        <strong>"This gives up the race that you’re in."</strong>
        " It goes in the form book as a loss."
      </p>
    }
    <div class="rivals">
      for rival in Rival.all key rival.name {
        <button
          class="rival plain"
          aria-label="Race {rival.label}"
          autofocus={rival == on_track.rival}
          on.click={
            game.start(rival)
            book.close()
            on.close()
          }
        >
          <b>{rival.label}</b>
          <span class="stars" aria-hidden="true">{"★".repeat(Int(rival) + 1)}</span>
          <span class="manner">{rival.manner}</span>
        </button>
      }
    </div>
    <footer><button on.click={on.close()}>"Cancel"</button></footer>
  </dialog.Dialog>
}

pub view RulesDialog(on.close) {
  <dialog.Dialog class="rules" aria-label="How to race" on.close={on.close()}>
    <h2 tabindex="-1" autofocus>"How to race"</h2>
    <p>
      "On each turn, give one order to one of your two horses. The first stable to get both of them round the 20 lengths wins."
    </p>
    <dl>
      <dt>"Pressure"</dt>
      <dd>
        "Pressure 1, 2, 3 or 4 strides 3, 4, 5 or 6 lengths. A cold horse hiccups 0%, 5%, 15% or 25% of the time."
      </dd>
      <dt>"Heat"</dt>
      <dd>
        "Each attempt adds its pressure to the horse’s heat, up to 10. Each mark of heat adds 5 points to the odds."
      </dd>
      <dt>"Hiccups"</dt>
      <dd>
        "If the wheel stops on red, the horse goes nowhere. It kicks the nearest horse within 4 lengths behind it, even one of yours, back as far as the pressure."
      </dd>
      <dt>"Venting"</dt>
      <dd>
        "The horse stands still and loses all of its heat. Rivals within 2 lengths are blown aside onto the verge, where nothing can hit them, but their next stride is 2 shorter."
      </dd>
      <dt>"Jostling"</dt>
      <dd>
        "The track is one horse wide. Any horse that you land on, or that’s kicked onto another, drops back to the next free place. Horses in the gate or at home are safe from everything."
      </dd>
      <dt>"Fair play"</dt>
      <dd>
        "The wheel is only spun once a move has been chosen, so nobody sees a result in advance. Afterward the stewards grade each move by what was known at the time."
      </dd>
    </dl>
    <footer><button class="primary" on.click={on.close()}>"Got it"</button></footer>
  </dialog.Dialog>
}
