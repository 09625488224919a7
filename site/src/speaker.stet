// The only source of sound in the page. package.stet keeps it that way.
import browser

// A note that slides from one pitch to another as it fades. Times are in seconds.
pub data Tone { wave: OscillatorType, from: F64, to: F64, delay: F64, length: F64, loudness: F64 }

var audio: AudioContext? = none

pub fn wake() {
  if @audio is none and window.supports("AudioContext") { @audio = AudioContext() }
}

pub fn play(tone: Tone) {
  context = @audio else return
  start = context.current_time + tone.delay
  source = OscillatorNode(context, type: tone.wave)
  source.frequency.set_value_at_time(tone.from, start)
  source.frequency.exponential_ramp_to_value_at_time(tone.to, start + tone.length)
  volume = GainNode(context)
  volume.gain.set_value_at_time(tone.loudness, start)
  volume.gain.exponential_ramp_to_value_at_time(0.001, start + tone.length)
  source.connect(volume)
  volume.connect(context.destination)
  source.start(start)
  source.stop(start + tone.length)
}
