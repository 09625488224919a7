// The screen on which a race is run.
import ./stable { HeatGauge, Stable }
import ../game/on_screen
import ../game/on_track
import ../game/preview
import ../review/stewards
import ../rules/move { Runner }
import ../screen
import ../track/dial { Dial }
import ../track/plan { Plan }
import ../track/track { Track }
import ../words

pub view RaceScreen(on.race_again) {
  <div class="stage">
    <Track course={screen.course} field={on_screen.field} playback={on_screen.playback}>
      if preview.order is some(move) {
        <Plan course={screen.course} field={on_screen.field} move={move}/>
        <Dial course={screen.course} risk={on_screen.field.risk(move)} slot={none}/>
      } else {
        <LastSpin/>
      }
    </Track>
    <Commentary/>
    <RivalStable/>
  </div>
  if on_screen.winner is none { <Stable/> } else { <Finish on.race_again={on.race_again()}/> }
}

view Finish(on.race_again) {
  <section class="finish">
    <h2>{words.result(on_screen.field, on_track.rival)}</h2>
    <p>"But was it judgment, or was it luck?"</p>
    <div class="row">
      <button class="primary" autofocus on.click={stewards.open()}>"Ask the stewards"</button>
      <button on.click={on.race_again()}>"Race again"</button>
    </div>
  </section>
}

view LastSpin() {
  live last_turn = on_track.race.turns.last()
  live risk = @last_turn?.decision.risk() else 0

  <Dial
    course={screen.course}
    risk={@risk}
    slot={if @risk > 0 { @last_turn?.slot } else { none }}
    spun={on_screen.playback?.spun() else 1.0}
  />
}

fn headline() -> Text {
  if on_screen.playback is some(playing) { return words.move_name(playing.turn.decision.move) }
  if on_screen.winner is some(side) {
    return if side == :you { "You win!" } else { "{on_track.rival.label} wins" }
  }

  if on_screen.is_your_turn { "Your turn" } else { "{on_track.rival.label} is thinking…" }
}

view Commentary() {
  <div class="commentary">
    <h2>{headline()}</h2>
    <div role="log">
      if on_screen.turns_told == 0 {
        <p>"Get both blue horses home first. More pressure goes further, but may hiccup."</p>
      }
      for i in max(on_screen.turns_told - 2, 0)..on_screen.turns_told {
        <p>{words.commentary(on_track.race.turns[i])}</p>
      }
    </div>
  </div>
}

view RivalStable() {
  <div class="rival-stable">
    <h2>{on_track.rival.label}</h2>
    for runner in [Runner.cinder, Runner.rivet] key runner.name {
      horse = on_screen.field.horse(runner)
      <p class="rival-horse {runner.name}">
        <span><b>{runner.label}</b> " {words.whereabouts(horse)}"</span>
        if not horse.is_home() { <HeatGauge heat={horse.heat}/> }
      </p>
    }
    <p class="to-run">
      "Left to run: you {on_screen.field.remaining(:you)}, {on_track.rival.label} {on_screen.field.remaining(:rival)}"
    </p>
  </div>
}
