// The sounds, which are all synthesized, and their switch, which the browser keeps.
import storage
import ./speaker { Note, Speaker }

// These are pentatonic, so that any run of them is in tune.
const pitches = [1046.5, 1174.7, 1318.5, 1568.0, 1760.0, 2093.0]

live switch = storage.slot("sound", true)
pub live is_on = @switch.value

pub fn toggle() { @switch.set(not @is_on) }

// Each mug that moves clinks in turn.
pub fn clink(mugs: Int) {
  for i in 0..mugs {
    ring(pitches[i % pitches.size], delay: F64(i) * 0.045, seconds: 0.16)
  }
}

pub fn knock() {
  ring(170.0, seconds: 0.12, volume: 0.2)
  ring(140.0, delay: 0.08, seconds: 0.16, volume: 0.2)
}

// Glazes really do ping as they cool.
pub fn ping(mugs: Int) {
  for i in 0..mugs {
    ring(pitches[i * 5 % pitches.size] / 2.0, delay: 0.5 + F64(i) * 0.08, seconds: 1.1)
  }
}

// Notes are played ahead of time, so the switch has to stop those as well as the ones to come.
task obey_switch {
  run while not @is_on

  Speaker.hush()
}

fn ring(pitch: F64, delay: F64 = 0.0, seconds: F64 = 0.2, volume: F64 = 0.07) {
  if @is_on { Speaker.play(Note { pitch, delay, seconds, volume }) }
}
