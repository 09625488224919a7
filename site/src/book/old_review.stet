// The whole review of a race in the form book. The stewards go over it afresh.
import ../review/conferring { Conferring }
import ../review/race_review { Review }
import ../review/stewards
import ../rules/race { Race }
import ../rules/review { Note }
import ../rules/rival { Rival }

pub view OldReview(race: Race, rival: Rival, on.back) {
  var notes: List<Note> = []

  task confer {
    restart on race

    @notes = []
    await stewards.go_through(race, note => @notes.push(note))
  }

  if @notes.map(note => note.turn) == race.turns {
    <Review notes={@notes} race={race} rival={rival}>
      <button class="primary" on.click={on.back()}>"Back to the book"</button>
    </Review>
  } else {
    <Conferring done={@notes.size} turns={race.turns.size}>
      <button autofocus on.click={on.back()}>"Back to the book"</button>
    </Conferring>
  }
}
