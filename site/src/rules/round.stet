// One try at a shelf, from the first twist until the last mug is on it.
import extra/undo
import ./chain { Jam, Twist }
import ./shelf { Shelf }

pub type Stars = Int where 1 <= it <= 3

// A round that's this far over par still earns two stars.
pub const grace = 2

pub data Position { shelf: Shelf, twists: Int }

pub type Round {
  pub readonly now: Position,
  pub readonly was_hinted: Bool = false,
  pub readonly is_loaded: Bool = false,  // The last mug is on the shelf, and the round is over.
  history: undo.History<Position> = undo.History<Position>.new(),
}

pub fn Round.new(take shelf: Shelf) -> Round { Round { now: Position { shelf, twists: 0 } } }

pub fn Round.twist(edit self, twist: Twist) -> Jam? {
  // A twist that's refused costs nothing, and leaves nothing to undo.
  claim if result is not none or old @is_loaded { identical(self, old self) }
  claim if result is none and not old @is_loaded { @now.twists == old @now.twists + 1 }

  if @is_loaded { return none }
  before = copy @now
  if @now.shelf.twist(twist) is some(jam) { return jam }
  @now.twists += 1
  @history.record(before)
  none
}

pub fn Round.can_undo(self) -> Bool { not @is_loaded and @history.can_undo() }

pub fn Round.undo(edit self) {
  if not @is_loaded { @history.undo(edit @now) }
}

pub fn Round.note_hint(edit self) {
  if not @is_loaded { @was_hinted = true }
}

// Puts the last mug on the shelf. Returns false if there's no room, or if it's there already.
pub fn Round.load(edit self) -> Bool {
  claim result == (not old @is_loaded and (old @now.shelf).find_room() is not none)
  claim if not result { identical(self, old self) }
  claim if result {
    @is_loaded and @now.shelf.mugs.size == old @now.shelf.mugs.size + 1
  }

  if @is_loaded { return false }
  mug = @now.shelf.find_room() else return false
  @is_loaded = @now.shelf.add(mug)
  @is_loaded
}

pub fn Round.stars(self, par: Int) -> Stars {
  claim (result == 3) == (@now.twists <= par and not @was_hinted)

  if @now.twists > par + grace { 1 } else if @now.twists > par or @was_hinted { 2 } else { 3 }
}
