// The dresser's handmade shelves, as the browser keeps them.
import json { Json }
import ../rules/handmade
import ../rules/levels { Level, LevelId }
import ./rounds
import ./texts

// A handmade shelf in the dresser, whose code is in its key. Those that were added later have a
// higher `rank`. It has no mugs or par, which are found from the code again.
data KeptShelf { name: Text, rank: Int }
KeptShelf is Json { is_saved = true }

// Each shelf has a key of its own, so that neither another tab's save nor a spoiled shelf can cost
// another its place. The key is the shelf's saved name.
pub const key_prefix = levels.handmade_prefix

fn key_of(code: Str) -> Text { "{key_prefix}{code}" }

fn read(code: Str) -> KeptShelf? { json.try_decode<KeptShelf>(try texts.read(key_of(code))) }

// The code and the record of each stored shelf that can be read, last added first.
fn read_all() -> List<(Text, KeptShelf)> {
  var shelves = List<(Text, KeptShelf)>()
  for key in texts.keys() {
    code = key.strip_prefix(key_prefix) else continue
    if read(code) is some(kept) { shelves.push((code, kept)) }
  }

  shelves.sorted_by(((_, kept)) => kept.rank).reversed()
}

// It's none if the shelf isn't in the dresser, or is spoiled.
pub fn find(code: Str) -> Level? {
  :playable(level) = handmade.check(code, (try read(code)).name) else return none
  level
}

// They come last added first.
pub fn all() -> List<Level> { read_all().filter_map(((code, _)) => find(code)) }

// A shelf that's there already keeps its place, and takes the new name.
pub fn add(level: Level) {
  claim before texts.write(key, _, _) { key.starts_with(key_prefix) }

  :handmade(code) = level.id else panic("only a handmade shelf is added")
  rank = read(code)?.rank else next_rank()
  texts.write(key_of(code), json.encode(KeptShelf { name: level.name, rank }), :shelf)
}

// Only a rank that was written by hand could overflow, and that one is passed over.
fn next_rank() -> Int {
  read_all().filter_map(((_, kept)) => kept.rank.checked_add(1)).max() else 1
}

// Its round goes too. Its stars stay, for when it's opened again.
pub fn remove(id: LevelId) {
  claim before texts.write(key, _, _) { key.starts_with(key_prefix) or key == rounds.key_of(id) }

  :handmade(code) = id else panic("only a handmade shelf is removed")
  texts.write(key_of(code), none, :removal)
  texts.write(rounds.key_of(id), none, :removal)
}
