// The shelf that the next visit opens. The browser keeps its saved name.
import ../days
import ../rules/daily
import ../rules/levels { Level, LevelId }
import ./handmade_list

const key = "open"

// Only a later visit reads this, so a refused write needs no stand-in.
pub fn note(id: LevelId?) { _ = Storage.set(:local, key, id?.saved_name()) }

// It's none if that shelf's round was fired, or it has left the dresser.
pub fn find() -> Level? {
  name = try Storage.get(:local, key)
  if name.strip_prefix(levels.handmade_prefix) is some(code) { return handmade_list.find(code) }
  if days.offered().first_where(date => LevelId.daily(date).saved_name() == name) is some(date) {
    return daily.level(date)
  }

  try levels.all.first_where(level => level.id.saved_name() == name)
}
