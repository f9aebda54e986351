// The best stars on each shelf, as the browser keeps them.
import storage
import ../rules/levels { LevelId }
import ../rules/progress { Progress }
import ../rules/round { Stars }

live slot = storage.slot("progress", Progress {}, from_text: progress.read)
pub live progress = @slot.value

pub fn record(id: LevelId, stars: Stars) { @slot.change(it => it.record(id.saved_name(), stars)) }
