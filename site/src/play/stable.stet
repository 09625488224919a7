// The controls: a card for each of your horses, with a button for each order.
import ../game/game
import ../game/on_screen
import ../game/preview
import ../keys
import ../rules/effects { blown_aside, setback }
import ../rules/field { Field }
import ../rules/horse { Heat, max_heat, percent }
import ../rules/move { Move, Pressure, Runner, orders }
import ../track/steam_horse { SteamHorse }
import ../words

pub view Stable() {
  <div class="stable">
    <HorseCard runner={:kettle}/>
    <HorseCard runner={:piston}/>
  </div>
}

view HorseCard(runner: Runner) {
  live horse = on_screen.field.horse(runner)

  <section class="horse-card {runner.name}" aria-label={runner.label}>
    <header>
      <svg viewBox="-50 -84 100 86" aria-hidden="true">
        <SteamHorse runner={runner} heat={@horse.heat}/>
      </svg>
      <h2>{runner.label}</h2>
      <span class="place">{words.whereabouts(@horse)}</span>
      <HeatGauge heat={@horse.heat}/>
    </header>
    if @horse.is_home() {
      <p class="resting">"Safely home, and having a rub down."</p>
    } else {
      <div class="orders">
        for i, order in orders key i {
          <OrderButton field={on_screen.field} move={Move { runner, order }}/>
        }
      </div>
    }
  </section>
}

pub view HeatGauge(heat: Heat) {
  <span class="heat">
    <span>"Heat {heat}"</span>
    <span class="marks" aria-hidden="true">
      for mark in 1..=max_heat { <i class.lit={mark <= heat}></i> }
    </span>
  </span>
}

// The button isn't really disabled between turns, since it would then lose the keyboard's focus.
view OrderButton(field: Field, move: Move) {
  <button
    class="order plain"
    aria-keyshortcuts={keys.key_for(move)}
    aria-disabled={not (on_screen.is_your_turn and field.allows(move))}
    on.click={game.choose(move)}
    on.pointerenter={preview.eye(move)}
    on.pointerleave={preview.look_away(move)}
    on.focus={preview.eye(move)}
    on.blur={preview.look_away(move)}
  >
    <span class="sr-only">"{move.runner.label},"</span>
    match move.order {
      :stride(pressure) => <StrideFace field={field} move={move} pressure={pressure}/>
      :vent => <VentFace field={field} move={move}/>
    }
  </button>
}

view StrideFace(field: Field, move: Move, pressure: Pressure) {
  live horse = field.horse(move.runner)
  live is_finishing = field.after(move, false).horse(move.runner).is_home()

  <span class="kind">"Pressure {pressure}"</span>
  <BesideKey move={move}>
    if @is_finishing { <b class="word">"Home"</b> } else { <b>"+{@horse.stride(pressure)}"</b> }
  </BesideKey>
  <span class="odds">"{words.odds(field, move)} hiccup"</span>
  <span class="risk"><i style.width="{percent(field.risk(move))}%"></i></span>
  <span class="warming">"heat to {@horse.heat_after(pressure)}"</span>
  <span class="effect">
    if setback(field, move, false) is some(jostle) {
      <Warning deed="jostles" victim={jostle.runner}/>
    }
    if field.risk(move) > 0 and setback(field, move, true) is some(kick) {
      <Warning deed="may kick" victim={kick.runner}/>
    }
  </span>
}

view BesideKey(move: Move, children: view()) {
  <span class="beside-key"><kbd aria-hidden="true">{keys.key_for(move)}</kbd> children()</span>
}

view Warning(deed: Str, victim: Runner) {
  <span class.own={victim.side == :you}>"{deed} {victim.label}"</span>
}

view VentFace(field: Field, move: Move) {
  live heat = field.horse(move.runner).heat
  live blown = blown_aside(field, move.runner)

  <span class="kind">"Stand and"</span>
  <BesideKey move={move}><b class="word">"Vent"</b></BesideKey>
  <span class="odds">"no risk"</span>
  <span class="risk"></span>
  <span class="warming">
    if @heat == 0 { "already cold" } else { "heat to 0" }
  </span>
  <span class="effect">
    if @heat > 0 and not @blown.is_empty() {
      <span>
        if @blown.size == 2 { "blows both" } else { "blows {words.names(@blown)}" }
      </span>
    }
  </span>
}
