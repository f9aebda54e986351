// What the browser keeps between visits.
import storage
import ./rules/levels { LevelId }
import ./rules/progress { Progress }
import ./rules/round { Stars }

live progress_slot = storage.slot("progress", Progress {})
live sound_slot = storage.slot("sound", true)

pub live progress = @progress_slot.value
pub live has_sound = @sound_slot.value

pub fn record(id: LevelId, stars: Stars) {
  @progress_slot.change(it => it.record(id.saved_name(), stars))
}

pub fn toggle_sound() { @sound_slot.set(not @has_sound) }
