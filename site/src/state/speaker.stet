// The browser's audio is behind a port, so that a test can listen to what's played.
import browser

// The length and the delay are in seconds.
pub data Note { frequency: F64, length: F64, delay: F64, loudness: F64 }

pub port Speaker {
  play(note: Note)
}

pub data BrowserSpeaker {}

// A browser allows sound only after a click or a key press, so this is made for the first note.
var audio: AudioContext? = none

pub BrowserSpeaker is Speaker {
  fn play(self, note: Note) { play_in_browser(note) }
}

fn play_in_browser(note: Note) {
  if @audio is none and window.supports("AudioContext") { @audio = AudioContext() }
  context = @audio else return
  start = context.current_time + note.delay
  tone = OscillatorNode(context, frequency: note.frequency, type: :triangle)
  volume = GainNode(context)
  volume.gain.set_value_at_time(0.001, start)
  volume.gain.exponential_ramp_to_value_at_time(note.loudness, start + note.length * 0.1)
  volume.gain.set_value_at_time(note.loudness, start + note.length * 0.4)
  volume.gain.exponential_ramp_to_value_at_time(0.001, start + note.length)
  tone.connect(volume)
  volume.connect(context.destination)
  tone.start(start)
  tone.stop(start + note.length)
}
