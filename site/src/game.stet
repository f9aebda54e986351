// The shelf that's being played, and all that the player can do to it.
import ./rules/levels { Level }
import ./rules/round { Round }

pub var level: Level = levels.all[0]
pub var round = Round(@level.shelf)

pub live shelf = @round.now.shelf
