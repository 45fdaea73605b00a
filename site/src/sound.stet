// The shop's two sounds: the scissors, and a chime that climbs as the clippings are caught.
import browser
import storage

// These are in semitones. On a pentatonic scale, any run of catches sounds like a tune.
const scale = [0, 2, 4, 7, 9]
const lowest_note = 220.0

live muted = storage.slot("muted", false)
pub live is_muted = @muted.value

// A browser allows sound only after a click, so this is made for the first snip.
var audio: AudioContext? = none

pub fn toggle() { @muted.set(not @is_muted) }

pub fn snip() {
  play(3100.0, seconds: 0.03)
  play(4300.0, seconds: 0.04, delay: 0.05)
}

pub fn chime(caught: Int) {
  semitones = caught / scale.size * 12 + scale[caught % scale.size]
  play(lowest_note * 2.0.pow(F64(semitones) / 12.0), seconds: 1.2)
}

fn play(frequency: F64, seconds: F64 = 1.0, delay: F64 = 0.0) {
  if not @is_muted { Speaker.play(frequency, seconds, delay) }
}

// A test can't hear the browser, so it puts its own speaker in this one's place.
pub port Speaker {
  play(frequency: F64, seconds: F64, delay: F64)
}

pub data BrowserSpeaker {}

pub BrowserSpeaker is Speaker {
  fn play(self, frequency: F64, seconds: F64, delay: F64) { sound_tone(frequency, seconds, delay) }
}

fn sound_tone(frequency: F64, seconds: F64, delay: F64) {
  if @audio is none and window.supports("AudioContext") { @audio = AudioContext() }
  context = @audio else return
  start = context.current_time + delay
  tone = OscillatorNode(context, frequency: frequency, type: :triangle)
  volume = GainNode(context)
  volume.gain.set_value_at_time(0.07, start)
  volume.gain.exponential_ramp_to_value_at_time(0.001, start + seconds)
  tone.connect(volume)
  volume.connect(context.destination)
  tone.start(start)
  tone.stop(start + seconds)
}
