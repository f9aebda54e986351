// What the browser keeps between visits.
import json { Json }
import storage
import ./days
import ./rules/daily
import ./rules/handmade
import ./rules/levels { Level, LevelId }
import ./rules/progress { Progress }
import ./rules/round { KeptRound, Round, Stars }
import ./saved/texts

// A handmade shelf in the dresser, whose code is in its key. Those that were added later have a
// higher `rank`. It has no mugs or par, which are found from the code again.
data KeptShelf { name: Text, rank: Int }
KeptShelf is Json { is_saved = true }

pub const shelf_prefix = "handmade/"

live progress_slot = storage.slot("progress", Progress {}, from_text: progress.read)
pub live progress = @progress_slot.value

pub fn record(id: LevelId, stars: Stars) {
  @progress_slot.change(it => it.record(id.saved_name(), stars))
}

// Each round has a key of its own, so that neither another tab's save nor a spoiled round can cost
// another shelf its round.
pub fn round_key(id: LevelId) -> Text { "round/{id.saved_name()}" }

fn kept_round(id: LevelId) -> KeptRound? { json.try_decode<KeptRound>(try texts.read(round_key(id))) }

// The level's kept round, or a new one if it has none that can be read and that the rules allow.
pub fn round_of(level: Level) -> Round {
  kept = kept_round(level.id) else return Round(level.shelf)
  round.resume(level.shelf, kept) else Round(level.shelf)
}

// The count that the shelf would resume with.
pub fn twists_kept(id: LevelId) -> Int {
  // A day's shelf takes a while to pack, so that's only done if there's a round to check.
  if kept_round(id) is not none and level_of(id) is some(level) {
    round_of(level).now.twists
  } else {
    0
  }
}

// Call this only for a change, since it replaces whatever another tab has kept for the shelf.
pub fn keep(id: LevelId, changed: Round) {
  is_half_played = not changed.is_loaded and (changed.now.twists > 0 or changed.was_hinted)
  text: Text? = if is_half_played { json.encode(changed.kept()) } else { none }
  texts.write(round_key(id), text, :twists)
  note_open(if changed.is_loaded { none } else { id })
}

// Each shelf has a key of its own too, for the same reasons.
fn shelf_key(code: Str) -> Text { "{shelf_prefix}{code}" }

fn kept_shelf(code: Str) -> KeptShelf? { json.try_decode<KeptShelf>(try texts.read(shelf_key(code))) }

// The code and the record of each stored shelf that can be read, last added first.
fn kept_shelves() -> List<(Text, KeptShelf)> {
  var shelves = List<(Text, KeptShelf)>()
  for key in texts.keys() {
    code = key.strip_prefix(shelf_prefix) else continue
    if kept_shelf(code) is some(kept) { shelves.push((code, kept)) }
  }

  shelves.sorted_by(((_, kept)) => kept.rank).reversed()
}

// The dresser's handmade shelves, last added first.
pub fn handmade_levels() -> List<Level> {
  kept_shelves().filter_map(((code, _)) => level_of(:handmade(code)))
}

// A shelf that's there already keeps its place, and takes the new name.
pub fn add_shelf(level: Level) {
  claim before texts.write(key, _, _) { key.starts_with(shelf_prefix) }

  :handmade(code) = level.id else panic("only a handmade shelf is added")
  rank = kept_shelf(code)?.rank else next_rank()
  texts.write(shelf_key(code), json.encode(KeptShelf { name: level.name, rank }), :shelf)
}

// Only a rank that was written by hand could overflow, and that one is passed over.
fn next_rank() -> Int {
  kept_shelves().filter_map(((_, kept)) => kept.rank.checked_add(1)).max() else 1
}

// Its stars stay, for when it's opened again.
pub fn remove_shelf(id: LevelId) {
  claim before texts.write(key, _, _) { key.starts_with(shelf_prefix) or key == round_key(id) }

  :handmade(code) = id else panic("only a handmade shelf is removed")
  texts.write(shelf_key(code), none, :removal)
  texts.write(round_key(id), none, :removal)
}

// Says which shelf the next visit opens, if any.
pub fn note_open(id: LevelId?) { _ = Storage.set(:local, "open", id?.saved_name()) }

// It's none if that shelf's round was fired, or it has left the dresser.
pub fn last_open() -> Level? {
  name = try Storage.get(:local, "open")
  if name.strip_prefix(shelf_prefix) is some(code) { return level_of(:handmade(code)) }
  ids = levels.all.map(level => level.id) + days.offered().map(date => LevelId.daily(date))
  level_of(try ids.first_where(id => id.saved_name() == name))
}

// It's none for a handmade shelf that isn't in the dresser, or is spoiled.
fn level_of(id: LevelId) -> Level? {
  match id {
    :numbered(number) => levels.all[number - 1]
    :daily(date) => daily.level(date)
    :handmade(code) => {
      :playable(level) = handmade.check(code, (try kept_shelf(code)).name) else return none
      level
    }
  }
}
