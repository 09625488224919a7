// Stands over a practice's track, and over its review.
import ../game/game
import ../game/own_practice
import ../game/own_race

pub view PracticeLabel() {
  if own_practice.saved is some(practice) {
    <div class="practice">
      <p id="practice" tabindex="-1">"Practice from turn {practice.from_turn}"</p>
      if own_race.is_under_way {
        <button class="small" on.click={game.leave_practice()}>"Resume your race"</button>
      }
    </div>
  }
}
