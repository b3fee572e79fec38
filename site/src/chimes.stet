// Each bird rings its own note as it sips. The notes are pentatonic, so any rhythm makes a tune.
import browser
import ./rules/flock { Name }

table pitch_of(name: Name) -> F64 {
  :rosa   => 392.0
  :mango  => 440.0
  :sunny  => 523.25
  :minty  => 587.33
  :skye   => 659.25
  :violet => 783.99
}

// Tests can't hear the browser, so they put a speaker of their own here.
pub port Speaker {
  strike(pitch: F64)
}

pub var is_on = false

pub fn toggle() {
  @is_on = not @is_on

  // This answers at once, since the next sip may be a long way off.
  ring(:sunny)
}

pub fn ring(name: Name) {
  if @is_on { Speaker.strike(pitch_of(name)) }
}

// A browser allows sound only after a click or a key press. So this is made for the first note,
// which is the one that answers the switch.
var audio: AudioContext? = none

var last_struck = Clock.monotonic()

pub data BrowserSpeaker {}

pub BrowserSpeaker is Speaker {
  fn strike(self, pitch: F64) { strike_glass(pitch) }
}

action strike_glass(pitch: F64) {
  overlap if running

  if @audio is none and window.supports("AudioContext") { @audio = AudioContext() }
  context = @audio else return
  struck = Clock.monotonic()
  @last_struck = struck
  if context.state != :running {
    await context.resume() catch _ { return }

    // A browser can keep this waiting until the next click. The notes that have been overtaken by
    // then would all sound at once.
    if not @is_on or @last_struck - struck > 1s { return }
  }

  // Struck glass has a strong note, and overtones that are out of tune with it and die sooner.
  play_tone(context, pitch, 0.13, 2.6)
  play_tone(context, pitch * 2.32, 0.035, 1.0)
  play_tone(context, pitch * 4.25, 0.012, 0.35)
}

fn play_tone(context: AudioContext, frequency: F64, loudness: F64, seconds: F64) {
  now = context.current_time
  tone = OscillatorNode(context, frequency: frequency)
  volume = GainNode(context)
  volume.gain.set_value_at_time(0.0, now)
  volume.gain.linear_ramp_to_value_at_time(loudness, now + 0.006)
  volume.gain.exponential_ramp_to_value_at_time(0.0001, now + seconds)
  tone.connect(volume)
  volume.connect(context.destination)
  tone.start(now)
  tone.stop(now + seconds)
}
