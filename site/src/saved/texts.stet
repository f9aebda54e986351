// The browser's stored texts, by key. If it refuses a write, the player is warned, and the page
// holds a stand-in, so that reading the key still gives what was written. A stand-in lasts until
// the page is closed, a write to its key succeeds, or another page changes that key.
import storage
import widgets/toasts

// What the player stands to lose if a write is refused.
pub table Loss | warning: Str {
  twists       | "This browser can't save your twists, so they'll go when the page is closed."
  shelf        | "This browser can't save this shelf, so it'll go when the page is closed."
  removal      | "This browser can't remove that shelf for good, so it may come back."
}

// The text that the browser refused, and the one that it went on holding. None is no text at all.
data StandIn { refused: Text?, still_stored: Text? }

var stand_ins = Map<Text, StandIn>()

// Each warning is given once, until nothing needs a stand-in.
var warned_of = Set<Loss>()

// An outdated stand-in is dropped at once, or it would count again if the old text came back.
live other_pages =
  storage.watch("", on.outside_change: @stand_ins.retain((key, it) => not is_outdated(key, it)))

// Whether another page has changed the key since the write was refused.
fn is_outdated(key: Str, stand_in: StandIn) -> Bool {
  Storage.get(:local, key) != stand_in.still_stored
}

pub fn read(key: Str) -> Text? {
  // Whoever asks may have heard of another page's change before this file has.
  if @stand_ins.get(key) is some(stand_in) and not is_outdated(key, stand_in) {
    return stand_in.refused
  }

  Storage.get(:local, key)
}

// Writing none removes the key.
pub fn write(key: Str, text: Text?, loss: Loss) {
  if Storage.set(:local, key, text) {
    _ = @stand_ins.swap_remove(key)
    if @stand_ins.is_empty() { @warned_of = Set() }
  } else {
    if not @warned_of.has(loss) { toasts.show(loss.warning, kind: :warning) }
    @warned_of.add(loss)
    @stand_ins[key] = StandIn { refused: text, still_stored: Storage.get(:local, key) }
  }
}

// Every key that may have a text to read.
pub fn keys() -> Set<Text> { Set.of(Storage.keys(:local) + @stand_ins.keys()) }
