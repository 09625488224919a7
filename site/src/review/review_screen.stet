// The screen that reviews the race or the practice that has just ended in this tab.
import ./conferring { Conferring }
import ./race_review { Review }
import ./stewards
import ../game/on_track

pub view ReviewScreen(on.race_again) {
  if stewards.is_ready {
    <Review notes={stewards.notes} race={on_track.race} rival={on_track.rival}>
      <button class="primary" on.click={on.race_again()}>"Race again"</button>
    </Review>
  } else {
    <Conferring done={stewards.notes.size} turns={on_track.race.turns.size}/>
  }
}
