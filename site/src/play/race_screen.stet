// The screen on which a race is run.
import ./stable { HeatGauge, Stable }
import ../game
import ../rules/move { Runner }
import ../screen
import ../track/track { Track }
import ../words

pub view RaceScreen() {
  <div class="stage">
    <Track course={screen.course} field={game.field}/>
    <Commentary/>
    <RivalStable/>
  </div>
  <Stable/>
}

view Commentary() {
  live turns = game.race.turns

  <div class="commentary">
    <h2>
      match game.winner {
        some(:you) => "You win!"
        some(:rival) => "{game.rival.label} wins"
        none => if game.field.to_move == :you { "Your turn" } else { "{game.rival.label}’s turn" }
      }
    </h2>
    <div role="log">
      if @turns.is_empty() {
        <p>"Get both blue horses home first. More pressure goes further, but may hiccup."</p>
      }
      for i in max(@turns.size - 2, 0)..@turns.size { <p>{words.commentary(@turns[i])}</p> }
    </div>
  </div>
}

view RivalStable() {
  <div class="rival-stable">
    <h2>{game.rival.label}</h2>
    for runner in [Runner.cinder, Runner.rivet] key runner.name {
      <p class="rival-horse {runner.name}">
        <b>{runner.label}</b>
        if game.field.horse(runner).is_home() {
          <span>"home"</span>
        } else {
          <HeatGauge heat={game.field.horse(runner).heat}/>
        }
      </p>
    }
    <p class="to-run">
      "Left to run: you {game.field.remaining(:you)}, {game.rival.label} {game.field.remaining(:rival)}"
    </p>
  </div>
}
