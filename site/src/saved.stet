// What the browser keeps between visits.
import storage
import ./rules/levels { LevelId }
import ./rules/progress { Progress }
import ./rules/round { Stars }

live slot = storage.slot("progress", Progress {})

pub live progress = @slot.value

pub fn record(id: LevelId, stars: Stars) { @slot.change(it => it.record(id.saved_name(), stars)) }
