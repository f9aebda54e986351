// Each shelf's half-played round, as the browser keeps it.
import json
import ../rules/levels { Level, LevelId }
import ../rules/round { KeptRound, Round }
import ./texts

// Each round has a key of its own, so that neither another tab's save nor a spoiled round can cost
// another shelf its round.
pub fn key_of(id: LevelId) -> Text { "round/{id.saved_name()}" }

// It's none if the shelf has no kept round that can be read.
pub fn read(id: LevelId) -> KeptRound? { json.try_decode<KeptRound>(try texts.read(key_of(id))) }

// The level's kept round, or a new one if it has none that can be read and that the rules allow.
pub fn resume(level: Level) -> Round {
  kept = read(level.id) else return Round(level.shelf)
  round.resume(level.shelf, kept) else Round(level.shelf)
}

// Call this only for a change, since it replaces whatever another tab has kept for the shelf.
pub fn keep(id: LevelId, changed: Round) {
  is_half_played = not changed.is_loaded and (changed.now.twists > 0 or changed.was_hinted)
  text: Text? = if is_half_played { json.encode(changed.kept()) } else { none }
  texts.write(key_of(id), text, :twists)
}
