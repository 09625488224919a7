stet 56 sha384:658c0ceddce032c2ec93ad0d6c2df790ca35b82e3f3ce2910de0543e517042ed50e513aa28f6096ac7d51be6bb79e9c1

// The sites that the page may load from or send to. It checks each address against this as it runs (stet doc NEEDS, Pages).
limits site
  may connect to self
  // Nothing but the wheel can draw a random number, so nothing can peek at one or draw again.
  only site/src/rules/wheel may use Random
  // Nor can anything put a loaded wheel in its place.
  nobody may use Random.implement
  // Each search is written once, and is the same with a worker or without one.
  only site/src/background may use Workers
  // So the claim on the speaker, in app.stet, covers every sound.
  only site/src/speaker may use Media
  // By the claims in app.stet, these are a handler's only ways to change a race. So the form book has none.
  only site/src/dialogs may use site/src/game/game.start
  only site/src/app, site/src/play/stable may use site/src/game/game.choose
  // A review can start a practice, which leaves the race as it was.
  only site/src/review/race_review may use site/src/game/game.ride_again

ui site/
