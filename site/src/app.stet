import icons { Icon }
import ./dialogs { NewRaceDialog, RulesDialog }
import ./play/race_screen { RaceScreen }
import ./review/review_screen { ReviewScreen }
import ./review/stewards

type Popup = new_race | rules

var popup: Popup? = none

view Page() {
  <div class="page dark">
    <header>
      <h1>"The " <em>"Hiccuping"</em> " Horse Race"</h1>
      <button class="ghost" aria-label="Rules" on.click={@popup = :rules}>
        <Icon name={icons.book_open}/><span class="wide-only">"Rules"</span>
      </button>
      <button class="ghost" aria-label="New race" on.click={@popup = :new_race}>
        <Icon name={icons.flag}/><span class="wide-only">"New race"</span>
      </button>
    </header>
    <main>
      if stewards.is_open {
        <ReviewScreen on.race_again={@popup = :new_race}/>
      } else {
        <RaceScreen on.race_again={@popup = :new_race}/>
      }
    </main>
    match @popup {
      some(:new_race) => <NewRaceDialog on.close={@popup = none}/>
      some(:rules) => <RulesDialog on.close={@popup = none}/>
      none => {}
    }
  </div>
}
