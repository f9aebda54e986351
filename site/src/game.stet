// The shelf that's being played, and all that the player can do to it.
import ./rules/chain { Chain, Jam, Twist }
import ./rules/hex { Spin }
import ./rules/levels { Level }
import ./rules/round { Round }

// A twist of the selected mug that hasn't been made. The player is weighing it up, and may have
// dragged it a fraction of the way, or else has just had it refused.
pub data Attempt { spin: Spin, fraction: F64 = 0.0, was_refused: Bool = false }

pub var level: Level = levels.all[0]
pub var round = Round(@level.shelf)
pub var selected: Int? = none
pub var attempt: Attempt? = none

pub live shelf = @round.now.shelf
pub live has_room = @shelf.find_room() is not none

// What the attempt would do.
pub live outlook: Chain? = match (@selected, @attempt) {
  (some(mug), some(attempt)) => chain.follow(@shelf, Twist { mug, spin: attempt.spin })
  else => none
}

pub live jam: Jam? = @outlook?.jam
pub live is_jammed = @attempt?.was_refused else false

pub fn start_over() {
  @round = Round(@level.shelf)
  @attempt = none
}

pub fn select(mug: Int?) {
  if mug != @selected { @attempt = none }
  @selected = mug
}

pub fn aim(spin: Spin, fraction: F64 = 0.0) {
  is_the_same = @attempt?.spin == spin and fraction == 0.0
  if not (@is_jammed and is_the_same) { @attempt = Attempt { spin, fraction } }
}

// A jam stays marked until the player tries something else.
pub fn stop_aiming() {
  if not @is_jammed { @attempt = none }
}

pub fn twist_selected(spin: Spin) {
  twist = Twist { mug: @selected else return, spin }
  if @round.twist(twist) is none {
    @attempt = none
  } else {
    @attempt = Attempt { spin, was_refused: true }
    strain()
  }
}

pub fn undo() {
  @round.undo()
  @attempt = none
}

// While this runs, the mugs in a jam are drawn pressing against each other.
pub action strain() {
  restart if running

  await sleep(110ms)
}
