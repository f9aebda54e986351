// What plays the notes. It's a port so that a test can listen.
import browser

// The delay and the length are in seconds.
pub data Note { pitch: F64, delay: F64, seconds: F64, volume: F64 }

pub port Speaker {
  play(note: Note)

  // Stops every note, including those that haven't begun.
  hush()
}

// A browser allows sound only after a click or a key press, so this is made for the first note.
var audio: AudioContext? = none

// Every note goes through this, so that all of them can be cut off at once.
var output: GainNode? = none

pub data BrowserSpeaker {}

pub BrowserSpeaker is Speaker {
  // Pottery rings with an overtone that isn't a whole multiple of its pitch.
  fn play(self, note: Note) {
    if not window.supports("AudioContext") { return }
    (context, destination) = switch_on()
    start = context.current_time + note.delay
    for (multiple, share) in [(1.0, 1.0), (2.76, 0.3)] {
      tone = OscillatorNode(context, frequency: note.pitch * multiple)
      envelope = GainNode(context)
      envelope.gain.set_value_at_time(note.volume * share, start)
      envelope.gain.exponential_ramp_to_value_at_time(0.0005, start + note.seconds)
      tone.connect(envelope)
      envelope.connect(destination)
      tone.start(start)
      tone.stop(start + note.seconds)
    }
  }

  fn hush(self) {
    if speaker.output is some(node) { node.disconnect() }
    speaker.output = none
  }
}

fn switch_on() -> (AudioContext, GainNode) {
  context = @audio else AudioContext()
  node = @output else GainNode(context)
  node.connect(context.destination)
  @audio = context
  @output = node
  (context, node)
}
