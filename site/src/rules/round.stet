// One try at a shelf, from the first twist until the last mug is on it.
import json { Json }
import ./chain { Jam, Twist }
import ./shelf { Shelf }

pub type Stars = Int where 1 <= it <= 3

// A round that's this far over par still earns two stars.
pub const grace = 2

// Undo goes back at most this many twists.
const undo_depth = 1000

pub data Position { shelf: Shelf, twists: Int }

// What the browser keeps of a half-played round. It has no mugs, which are found by twisting again,
// so nothing that's stored can put one where the rules wouldn't.
pub data KeptRound { twists: List<Twist>, undoable: Int, was_hinted: Bool }
KeptRound is Json { is_saved = true }

pub type Round {
  pub readonly now: Position,
  pub readonly was_hinted: Bool = false,
  pub readonly is_loaded: Bool = false,  // The last mug is on the shelf, and the round is over.
  twists: List<Twist> = [],              // Those that count, from the first.
  shelves: List<Shelf>,                  // The shelf at the start, and after each of them.
  undoable: Int = 0,                     // How many of them Undo can take back.
}
  claim @now.twists == @twists.size and @shelves.size == @twists.size + 1
  claim 0 <= @undoable <= min(@twists.size, undo_depth)
  // The mugs are where the counted twists lead from the start, by the rules.
  claim every i, twist in @twists {
    0 <= twist.mug < @shelves[i].mugs.size
      and shelf.is_twisted(@shelves[i], twist, none, @shelves[i + 1])
  }
  claim @is_loaded or @now.shelf == @shelves[@twists.size]
  claim every method { @shelves[0] == old @shelves[0] }
  // Only a hint changes the record of a hint, so Undo can't win the third star back.
  claim every method except [note_hint] { @was_hinted == old @was_hinted }
  // Only the last mug ends a round, and nothing changes after that.
  claim every method except [load] { @is_loaded == old @is_loaded }
  claim every method { not old @is_loaded or identical(self, old self) }

pub fn Round.new(take shelf: Shelf) -> Round {
  claim result.now == Position { shelf, twists: 0 }
  claim not result.was_hinted and not result.is_loaded and not result.can_undo()

  Round { now: Position { shelf, twists: 0 }, shelves: [shelf] }
}

pub fn Round.kept(self) -> KeptRound {
  KeptRound { twists: @twists, undoable: @undoable, was_hinted: @was_hinted }
}

// Plays a kept round again from the start. The result is none if the rules don't allow it.
pub fn resume(start: Shelf, kept: KeptRound) -> Round? {
  claim if result is some(round) { is_kept_as(round, start, kept) }

  // Any half-played round comes back just as it was left.
  claim every left: Round { not is_kept_as(left, start, kept) or result == left }

  if not (0 <= kept.undoable <= min(kept.twists.size, undo_depth)) { return none }
  var round = Round(start)
  for i, twist in kept.twists {
    invariant not round.is_loaded and round.shelves[0] == start and round.twists == kept.twists[..i]
    invariant every left: Round {
      not is_kept_as(left, start, kept) or round.shelves == left.shelves[..i + 1]
    }

    if not (0 <= twist.mug < round.now.shelf.mugs.size) { return none }
    if round.twist(twist) is not none { return none }
  }

  Round { ..round, undoable: kept.undoable, was_hinted: kept.was_hinted }
}

spec fn is_kept_as(round: Round, start: Shelf, kept: KeptRound) -> Bool {
  not round.is_loaded and round.shelves[0] == start and round.kept() == kept
}

pub fn Round.twist(edit self, twist: Twist) -> Jam? {
  // A twist that's refused costs nothing, and leaves nothing to undo.
  claim if result is not none or old @is_loaded { identical(self, old self) }
  claim if result is none and not old @is_loaded {
    @now.twists == old @now.twists + 1 and @can_undo()
  }

  // The shelf jams or moves just as `Shelf.twist` says.
  claim if not old @is_loaded { shelf.is_twisted(old @now.shelf, twist, result, @now.shelf) }

  if @is_loaded { return none }
  if @now.shelf.twist(twist) is some(jam) { return jam }
  @now.twists += 1
  @twists.push(twist)
  @shelves.push(@now.shelf)
  @undoable = min(@undoable + 1, undo_depth)
  none
}

pub fn Round.can_undo(self) -> Bool { not @is_loaded and @undoable > 0 }

// What this takes back is claimed at the end of the file.
pub fn Round.undo(edit self) {
  claim if not (old self).can_undo() { identical(self, old self) }

  if not @can_undo() { return }
  count = @now.twists - 1
  @twists.truncate(count)
  @shelves.truncate(count + 1)
  @now = Position { shelf: @shelves[count], twists: count }
  @undoable -= 1
}

pub fn Round.note_hint(edit self) {
  claim if not old @is_loaded { identical(self, Round { ..old self, was_hinted: true }) }

  if not @is_loaded { @was_hinted = true }
}

// Puts the last mug on the shelf. Returns false if there's no room, or if it's there already.
pub fn Round.load(edit self) -> Bool {
  claim result == (not old @is_loaded and (old @now.shelf).find_room() is not none)
  claim if not result { identical(self, old self) }

  // It stands where the room was found. The other mugs stay put, and it isn't counted as a twist.
  claim if result and (old @now.shelf).find_room() is some(room) {
    @is_loaded and @now.shelf.mugs == old @now.shelf.mugs + [room]
  }

  claim @now.shelf.cells == old @now.shelf.cells and @now.twists == old @now.twists

  if @is_loaded { return false }
  mug = @now.shelf.find_room() else return false
  @is_loaded = @now.shelf.add(mug)
  @is_loaded
}

pub fn Round.stars(self, par: Int) -> Stars {
  claim (result == 3) == (@now.twists <= par and not @was_hinted)
  claim (result >= 2) == (@now.twists <= par + 2)

  if @now.twists > par + grace { 1 } else if @now.twists > par or @was_hinted { 2 } else { 3 }
}

// A claim can't call a function that edits, so these two, which never run, state Undo's rules.

// A twist and then an Undo leave the shelf and the count as they were.
pub fn undo_takes_back(take round: Round, twist: Twist) -> Bool {
  claim result

  before = copy round.now
  if round.is_loaded or round.twist(twist) is not none { return true }
  round.undo()
  round.now == before
}

// A twist that has been undone leaves no trace for the next Undo to find.
pub fn undo_goes_on(take round: Round, twist: Twist) -> Bool {
  claim result

  var untouched = copy round
  if round.is_loaded or round.twist(twist) is not none { return true }
  round.undo()
  round.undo()
  untouched.undo()
  round.now == untouched.now
}
