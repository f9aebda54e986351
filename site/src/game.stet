// The shelf that's being played, and all that the player can do to it.
import ./rules/chain { Chain, Twist }
import ./rules/hex { Spin }
import ./rules/levels { Level }
import ./rules/round { Round }

pub var level: Level = levels.all[0]
pub var round = Round(@level.shelf)
pub var selected: Int? = none

// The twist that has just jammed. It stays marked until the player does something else.
var refused: Twist? = none

pub live shelf = @round.now.shelf
pub live has_room = @shelf.find_room() is not none
pub live refusal: Chain? = @refused.map(twist => chain.follow(@shelf, twist))

pub fn start_over() {
  @round = Round(@level.shelf)
  @selected = none
  @refused = none
}

pub fn select(mug: Int?) {
  if mug != @selected { @refused = none }
  @selected = mug
}

pub fn twist_selected(spin: Spin) {
  twist = Twist { mug: @selected else return, spin }
  if @round.twist(twist) is none {
    @refused = none
  } else {
    @refused = twist
    strain()
  }
}

pub fn undo() {
  @round.undo()
  @refused = none
}

// While this runs, the mugs in a jam are drawn pressing against each other.
pub action strain() {
  restart if running

  await sleep(110ms)
}
