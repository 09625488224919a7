// The race's noises, which are all made from a few oscillators.
import browser
import storage
import ./rules/turn { Turn }
import ./speaker { Tone }

live setting = storage.slot("sound", true)
pub live is_on = @setting.value

pub fn toggle() { @setting.set(not @is_on) }

// A browser only allows sound after a click or a key press, so this is called for each of yours.
pub fn wake() {
  if @is_on { speaker.wake() }
}

// The wheel's ticks get further apart as it slows.
pub fn spin() {
  for tick in 0..10 {
    note(:square, 1400.0, 900.0, F64(tick * tick) * 0.009, 0.02, 0.025)
  }
}

pub fn outcome(turn: Turn) {
  match turn.decision.move.order {
    :vent => whistle()
    :stride(_) if turn.hiccuped() => hiccup()
    :stride(pressure) => hoofbeats(pressure + 2)
  }
}

fn hoofbeats(count: Int) {
  for beat in 0..count {
    pitch = if beat % 2 == 0 { 520.0 } else { 380.0 }
    note(:triangle, pitch, pitch / 3.0, 0.7 * F64(beat) / F64(count), 0.07, 0.2)
  }
}

fn hiccup() {
  note(:sawtooth, 220.0, 1100.0, 0.0, 0.14, 0.14)
  note(:triangle, 140.0, 45.0, 0.16, 0.25, 0.3)
}

fn whistle() {
  for pitch in [587.0, 698.0, 880.0] { note(:sine, pitch * 0.94, pitch, 0.0, 0.9, 0.07) }
}

fn note(wave: OscillatorType, from: F64, to: F64, delay: F64, length: F64, loudness: F64) {
  if not @is_on { return }
  speaker.play(Tone { wave, from, to, delay, length, loudness })
}
