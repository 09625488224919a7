// One turn under the magnifying glass: what was known, what was chosen, and how the wheel fell.
import icons { Icon }
import ./options { Options }
import ../report/figures { plain, signed }
import ../rules/grading { Assessment, Grade }
import ../rules/review { Note }
import ../screen
import ../track/dial { Dial }
import ../track/plan { Plan }
import ../track/track { Track }
import ../words

pub view Inspector(notes: List<Note>, rival: Str, edit selected: Int, on.ride_again) {
  live note = notes[@selected]
  live decision = @note.turn.decision
  live who = if @note.side() == :you { "You" } else { "{rival}" }

  <header>
    <h3>"Turn {@selected + 1}: {@who} chose {words.move_name(@decision.move)}"</h3>
    <div class="stepper">
      <button
        class="icon"
        aria-label="Previous turn"
        aria-disabled={@selected == 0}
        on.click={@selected = max(@selected - 1, 0)}
      >
        <Icon name={icons.chevron_left}/>
      </button>
      <input
        type="range"
        aria-label="Turn"
        aria-valuetext="Turn {@selected + 1}"
        min="0"
        max={notes.size - 1}
        value={edit @selected}
      />
      <button
        class="icon"
        aria-label="Next turn"
        aria-disabled={@selected == notes.size - 1}
        on.click={@selected = min(@selected + 1, notes.size - 1)}
      >
        <Icon name={icons.chevron_right}/>
      </button>
    </div>
  </header>
  <div class="inspector">
    <Track course={screen.course} field={@decision.field}>
      <Plan course={screen.course} field={@decision.field} move={@decision.move}/>
      <Dial
        course={screen.course}
        risk={@decision.risk()}
        slot={if @decision.risk() > 0 { @note.turn.slot } else { none }}
      />
    </Track>
    <div class="findings">
      <p class="choice">
        <GradeBadge grade={@note.grade()}/> " {judgment_words(@note.assessment)}"
      </p>
      <p class="spin">"{words.commentary(@note.turn)} {luck_words(@note, rival)}"</p>
      if @note.side() == :you {
        <button on.click={on.ride_again()}>
          <Icon name={icons.rotate_ccw}/>"Ride again from here"
        </button>
      }
    </div>
    <div class="weighing"><Options assessment={@note.assessment}/></div>
  </div>
}

pub view GradeBadge(grade: Grade) {
  <span class="grade {grade.name}">{grade.label}</span>
}

fn judgment_words(assessment: Assessment) -> Text {
  if assessment.grade() == :best { return "The stewards found nothing better." }
  best = words.move_name(assessment.best().move)
  if assessment.passed_up_a_sure_win() { return "{best} was a sure win." }
  "{best} was worth {plain(assessment.cost())} lengths more."
}

fn luck_words(note: Note, rival: Str) -> Text {
  if note.turn.decision.risk() == 0 { return "No luck came into it." }
  "That was {signed(note.luck())} lengths of luck for {if note.side() == :you { "you" } else { rival }}."
}
