// What the browser keeps between visits.
import json
import storage
import widgets/toasts
import ./days
import ./rules/daily
import ./rules/levels { Level, LevelId }
import ./rules/progress { Progress }
import ./rules/round { KeptRound, Round, Stars }

const unsaved_warning =
  "This browser can't save your twists, so they'll go when the page is closed."

live progress_slot = storage.slot("progress", Progress {})
live sound_slot = storage.slot("sound", true)

// The rounds that the browser refused to store, by key. They last until the page is closed.
var unsaved = Map<Text, Text?>()

pub live progress = @progress_slot.value
pub live has_sound = @sound_slot.value

pub fn record(id: LevelId, stars: Stars) {
  @progress_slot.change(it => it.record(id.saved_name(), stars))
}

pub fn toggle_sound() { @sound_slot.set(not @has_sound) }

// Each round has a key of its own, so that neither another tab's save nor a spoiled round can cost
// another shelf its round.
pub fn round_key(id: LevelId) -> Text { "round/{id.saved_name()}" }

fn kept_round(id: LevelId) -> KeptRound? {
  key = round_key(id)
  text = if @unsaved.get(key) is some(held) { held } else { Storage.get(:local, key) }
  json.try_decode<KeptRound>(try text)
}

// The level's kept round, or a new one if it has none that can be read and that the rules allow.
pub fn round_of(level: Level) -> Round {
  kept = kept_round(level.id) else return Round(level.shelf)
  round.resume(level.shelf, kept) else Round(level.shelf)
}

// The count that the shelf would resume with.
pub fn twists_kept(id: LevelId) -> Int {
  // A day's shelf takes a while to pack, so that's only done if there's a round to check.
  if kept_round(id) is none { 0 } else { round_of(level_of(id)).now.twists }
}

// Call this only for a change, since it replaces whatever another tab has kept for the shelf.
pub fn keep(id: LevelId, changed: Round) {
  is_half_played = not changed.is_loaded and (changed.now.twists > 0 or changed.was_hinted)
  text: Text? = if is_half_played { json.encode(changed.kept()) } else { none }
  if Storage.set(:local, round_key(id), text) {
    _ = @unsaved.swap_remove(round_key(id))
  } else {
    if @unsaved.is_empty() { toasts.show(unsaved_warning, kind: :warning) }
    @unsaved[round_key(id)] = text
  }

  note_open(if changed.is_loaded { none } else { id })
}

// Says which shelf the next visit opens, if any.
pub fn note_open(id: LevelId?) { _ = Storage.set(:local, "open", id?.saved_name()) }

// It's none if that shelf's round was fired, or its day has left the dresser.
pub fn last_open() -> Level? {
  name = try Storage.get(:local, "open")
  ids = levels.all.map(level => level.id) + days.offered().map(date => LevelId.daily(date))
  level_of(try ids.first_where(id => id.saved_name() == name))
}

fn level_of(id: LevelId) -> Level {
  match id {
    :numbered(number) => levels.all[number - 1]
    :daily(date) => daily.level(date)
  }
}
