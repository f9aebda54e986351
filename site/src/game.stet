// The shelf that's being played, and all that the player can do to it.
import storage
import ./firing
import ./glazes { Decor }
import ./rules/chain { Chain, Jam, Twist }
import ./rules/hex { Spin }
import ./rules/levels { Level, LevelId }
import ./rules/round { Round }
import ./rules/solver { Answer }
import ./saved/handmade_list
import ./saved/last_open
import ./saved/results
import ./saved/rounds
import ./sound

// A twist of the selected mug that hasn't been made. The player is weighing it up, and may have
// dragged it a fraction of the way, or else has just had it refused.
pub data Attempt { spin: Spin, fraction: F64 = 0.0, was_refused: Bool = false }

pub var level: Level = last_open.find() else first_unfired()
pub var round = rounds.resume(@level)
pub var selected: Int? = none
pub var attempt: Attempt? = none
pub var hint: Answer? = none

pub live shelf = @round.now.shelf
pub live room = if @round.is_loaded { none } else { @shelf.find_room() }
pub live last_decor = decor_of(@level.shelf.mugs.size)

// What the attempt would do.
pub live outlook: Chain? = match (@selected, @attempt) {
  (some(mug), some(attempt)) => chain.follow(@shelf, Twist { mug, spin: attempt.spin })
  else => none
}

pub live jam: Jam? = @outlook?.jam
pub live hinted_spin: Spin? = if @hint is some(:way(twists)) { twists[0].spin } else { none }
pub live is_jammed = @attempt?.was_refused else false

// This hears other tabs, and what a page has missed when Back or Forward brings it back.
live other_pages = storage.watch(rounds.key_of(@level.id), on.outside_change: catch_up())

// A refused twist always has a mug to mark, and a hint that's on show has cost its star.
tested claim if @is_jammed { @jam is not none }
tested claim if @hinted_spin is not none { @round.was_hinted }

// A hint never gives up on a numbered shelf.
tested claim if @level.id is :numbered(_) { @hint is not some(:gave_up) }

// Nothing is picked or marked in a lit kiln.
tested claim if @round.is_loaded { @selected is none and @attempt is none and @hint is none }

// The round is of this level, and the kiln is lit just when the round is over.
tested claim @shelf.cells == @level.shelf.cells
tested claim @round.is_loaded == (firing.stage != :cold)

// These count down, so that the last mug's is the one that the level's seed picks.
pub fn decor_of(mug: Int) -> Decor {
  glazes.decor(@level.id.seed() + @level.shelf.mugs.size - mug)
}

fn first_unfired() -> Level { results.progress.first_unfired() else levels.all[0] }

pub fn play(next: Level) {
  @level = next
  @selected = none
  set_out(rounds.resume(next))
  last_open.note(next.id)
}

// Opens a shelf from a link or the workshop, which puts it in the dresser under this name.
pub fn play_handmade(next: Level) {
  handmade_list.add(next)
  play(next)
}

pub fn remove_handmade(id: LevelId) {
  handmade_list.remove(id)
  if @level.id == id { play(first_unfired()) }
}

// Takes up the open shelf's kept round, so that the next change can't replace it with an older one.
fn catch_up() {
  // Catching up is no change, so it can't cost another page its round.
  claim never uses Storage.set

  // A fired round isn't kept, and stays on show until the shelf has a new one.
  shown = if @round.is_loaded { Round(@level.shelf) } else { @round }
  latest = rounds.resume(@level)
  if latest == shown { return }
  @selected = none
  set_out(latest)
}

pub fn start_over() {
  set_out(Round(@level.shelf))
  keep_round()
}

fn set_out(take next: Round) {
  @round = next
  clear_marks()
  firing.put_out()
}

pub fn select(mug: Int?) {
  if @round.is_loaded { return }
  if mug != @selected { clear_marks() }
  @selected = mug
}

pub fn aim(spin: Spin, fraction: F64 = 0.0) {
  is_the_same = @attempt?.spin == spin and fraction == 0.0
  if not (@is_jammed and is_the_same) { @attempt = Attempt { spin, fraction } }
}

// A jam stays marked until the player tries something else.
pub fn stop_aiming() {
  if not @is_jammed { @attempt = none }
}

pub fn twist_selected(spin: Spin) {
  twist = Twist { mug: @selected else return, spin }
  moving = chain.follow(@shelf, twist).motions.count(motion => motion != :still)
  if @round.twist(twist) is none {
    keep_round()
    clear_marks()
    sound.clink(moving)
  } else {
    @attempt = Attempt { spin, was_refused: true }
    strain()
    sound.knock()
  }
}

pub fn undo() {
  if @round.can_undo() {
    @round.undo()
    keep_round()
  }

  clear_marks()
}

// Points out the next twist of a shortest way. Being told of a dead end costs no star.
pub fn ask_for_hint() {
  // levels.tests checks that a search of this size is enough for the numbered shelves.
  claim before solver.solve(_, limit) { limit >= 5000 }

  if @round.is_loaded or @room is not none { return }
  answer = solver.solve(@shelf)
  clear_marks()
  if answer is :way(twists) {
    if not @round.was_hinted {
      @round.note_hint()
      keep_round()
    }

    @selected = twists[0].mug
    aim(twists[0].spin)
  }

  @hint = answer
}

// Puts the last mug on the shelf, if there's room, and fires the kiln.
pub fn load() {
  if not @round.load() { return }
  @selected = none
  clear_marks()

  // These are saved now, since the player may not stay to watch.
  keep_round()
  results.record(@level.id, @round.stars(@level.par))
  firing.light(@shelf.mugs.size)
}

fn keep_round() {
  rounds.keep(@level.id, @round)
  last_open.note(if @round.is_loaded { none } else { @level.id })
}

fn clear_marks() {
  @attempt = none
  @hint = none
}

// While this runs, the mugs in a jam are drawn pressing against each other.
pub action strain() {
  restart if running

  await sleep(110ms)
}
