import icons { Icon }
import widgets/dialog
import widgets/shortcuts
import ./book/bell
import ./book/book
import ./book/book_screen { BookScreen }
import ./book/outbox
import ./book/shelf
import ./book/volume
import ./dialogs { NewRaceDialog, RulesDialog }
import ./game/game
import ./game/on_screen
import ./game/own_practice
import ./game/own_race
import ./game/rival_rider
import ./keys
import ./play/practice_label { PracticeLabel }
import ./play/race_screen { RaceScreen }
import ./review/review_screen { ReviewScreen }
import ./review/stewards
import ./rules/race { Race }
import ./rules/wheel
import ./saved { SavedRace }
import ./sounds
import ./speaker

// Chance has one way into a race, so nobody can look at a result, or make one up, on the side.
// Each function that's let off here has claims of its own.
claim never uses Random except [wheel.spin]
claim never uses wheel.spin except [game.take_turn]
claim never uses game.take_turn except [game.choose, rival_rider.ride]
claim never uses Race.add except [game.take_turn, SavedRace.replay]
claim never uses own_race.save except [game.start, game.take_turn, own_race.adopt]
claim never uses own_practice.save except [game.ride_again, game.take_turn, game.leave_practice]
claim never uses on_screen.show except [game.take_turn]

// A race is only entered as it ends, and the book is only cleared once you've agreed.
claim never uses outbox.enter except [game.start, game.take_turn, own_race.adopt]
claim never uses shelf.add except [outbox.deliver, bell.catch_up]
claim before shelf.clear() { dialog.confirm returned true }
claim never uses volume.begin_next except [shelf.clear]

// Sound off means silence, whichever handler or task wants to make a noise.
claim before speaker.play(_) { sounds.is_on }

type Popup = new_race | rules

var popup: Popup? = none

view Page() {
  var listener = shortcuts.Listener()

  // A key that's held down would otherwise give the same order on every turn.
  fn hear(key: KeyEvent) {
    claim before game.choose(_) { not book.is_open }

    if @popup is not none or key.repeat { return }
    if @listener.press(key, keys.commands) is some(move) and not book.is_open { game.choose(move) }
  }

  fn leave_book() {
    book.close()
    Window.focus("form-book")
  }

  <div class="page dark" on.keydown={hear(event)}>
    <header>
      <h1>"The " <em>"Hiccuping"</em> " Horse Race"</h1>
      <button
        class="ghost icon"
        aria-label="Sound"
        aria-pressed={sounds.is_on}
        on.click={sounds.toggle()}
      >
        <Icon name={if sounds.is_on { icons.volume_2 } else { icons.volume_x }}/>
      </button>
      <button class="ghost" aria-label="Rules" on.click={@popup = :rules}>
        <Icon name={icons.book_open}/><span class="wide-only">"Rules"</span>
      </button>
      <button class="ghost" id="form-book" aria-label="Form book" on.click={book.open()}>
        <Icon name={icons.chart_line}/><span class="wide-only">"Form book"</span>
      </button>
      <button class="ghost" aria-label="New race" on.click={@popup = :new_race}>
        <Icon name={icons.flag}/><span class="wide-only">"New race"</span>
      </button>
    </header>
    if shelf.has_failed {
      <p class="alert warning" role="alert">
        "The browser wouldn’t store the form book. Races that it refused will be lost if you close this tab."
      </p>
    }
    <main>
      if not book.is_open { <PracticeLabel/> }
      if book.is_open {
        <BookScreen on.leave={leave_book()}/>
      } else if stewards.is_open {
        <ReviewScreen on.race_again={@popup = :new_race}/>
      } else {
        <RaceScreen on.race_again={@popup = :new_race}/>
      }
    </main>
    match @popup {
      some(:new_race) => <NewRaceDialog on.close={@popup = none}/>
      some(:rules) => <RulesDialog on.close={@popup = none}/>
      none => {}
    }
  </div>
}
