// Each bird rings its own note as it sips. The notes are pentatonic, so any rhythm makes a tune.
import browser
import ./rules/flock { Name }

table pitch(name: Name) -> F64 {
  :rosa   => 392.0
  :mango  => 440.0
  :sunny  => 523.25
  :minty  => 587.33
  :skye   => 659.25
  :violet => 783.99
}

pub var is_on = false

// A browser allows sound only after a click or a key press, so this is made when it's turned on.
var audio: AudioContext? = none

pub fn toggle() {
  @is_on = not @is_on
  if @audio is none and window.supports("AudioContext") { @audio = AudioContext() }

  // This answers at once, since the next sip may be a long way off.
  ring(:sunny)
}

// Struck glass has a strong note, and overtones that are out of tune with it and die sooner.
pub fn ring(name: Name) {
  if not @is_on { return }
  context = @audio else return
  play_tone(context, pitch(name), 0.13, 2.6)
  play_tone(context, pitch(name) * 2.32, 0.035, 1.0)
  play_tone(context, pitch(name) * 4.25, 0.012, 0.35)
}

fn play_tone(context: AudioContext, frequency: F64, loudness: F64, seconds: F64) {
  now = context.current_time
  tone = OscillatorNode(context, frequency: frequency)
  volume = GainNode(context)
  volume.gain.set_value_at_time(0.0, now)
  volume.gain.linear_ramp_to_value_at_time(loudness, now + 0.006)
  volume.gain.exponential_ramp_to_value_at_time(0.0001, now + seconds)
  tone.connect(volume)
  volume.connect(context.destination)
  tone.start(now)
  tone.stop(now + seconds)
}
