// Stands over a practice's track, and over its review.
import ../game

pub view PracticeLabel() {
  if game.practice is some(practice) {
    <div class="practice">
      <p id="practice" tabindex="-1">"Practice from turn {practice.from_turn}"</p>
      if game.is_under_way {
        <button class="small" on.click={game.leave_practice()}>"Resume your race"</button>
      }
    </div>
  }
}
