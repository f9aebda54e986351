// The shelf that's being made, which the browser keeps, and all that its maker can do to it.
import json { Json }
import storage
import extra/undo
import ./cursor
import ./game
import ./rules/code
import ./rules/draft { Refusal, Tool }
import ./rules/handmade { ShelfCopy }
import ./rules/hex { Cell }
import ./saved/results
import ./saved/rounds
import ./sound

// The shelf is kept as its code, so nothing that's stored can put a mug where the rules wouldn't.
data KeptDraft { code: Text = "", name: Text = "" }
KeptDraft is Json

// What Undo brings back. It has a name only if the edit replaced that, so Undo loses no typing.
data Earlier { code: Text, name: Text? = none }

pub type Outcome = changed_cell(Cell) | changed_shelf | refused(Refusal)

live slot = storage.slot("draft", KeptDraft {}, on.outside_change: forget_edits())
var history = undo.History<Earlier>.new(max_steps: Size.largest())

pub var is_open = false
pub var tool = Tool.set_or_turn

// What came of the last edit.
pub var outcome = Outcome.changed_shelf

pub live shelf = code.read(@slot.value.code) else draft.empty()
pub live name = @slot.value.name
pub live can_undo = @history.can_undo()

// It's checked just as its link would be, but without the name, so that typing starts no search.
pub live shelf_code = code.write(@shelf)
pub live checked = handmade.check(@shelf_code, "")

pub fn open() {
  @is_open = true
  @outcome = :changed_shelf
}

pub fn close() { @is_open = false }

pub fn choose_tool(next: Tool) { @tool = next }

pub fn rename(typed: Str) { @slot.change(it => it.name = typed) }

pub fn use_tool(used: Tool, cell: Cell) {
  next = draft.use_tool(@shelf, used, cell) catch why { return refuse(why) }
  change_to(code.write(next), :changed_cell(cell))
}

pub fn pack() {
  next = draft.pack(@shelf, Random.below(1 << 32)) catch why { return refuse(why) }
  change_to(code.write(next), :changed_shelf)
}

pub fn clear() {
  next = draft.clear(@shelf) catch why { return refuse(why) }
  change_to(code.write(next), :changed_shelf)
}

pub fn edit_a_copy(offered: ShelfCopy) {
  // Copying a shelf leaves the stars and the rounds alone.
  claim never uses rounds.keep
  claim never uses results.record
  claim never uses game.play

  copied = KeptDraft { code: offered.code, name: offered.name }
  if copied != @slot.value {
    @history.record(Earlier { code: @shelf_code, name: @name })
    @slot.set(copied)
  }

  // The button that was pressed has gone, and a screen reader has to learn where it is.
  open()
  cursor.focus()
}

pub fn play() {
  :playable(level) = handmade.check(@shelf_code, @name) else return
  game.play_handmade(level)
  close()
}

pub fn undo_edit() {
  var earlier = Earlier { code: @shelf_code }
  if not @history.undo(edit earlier) { return refuse(:nothing_to_undo) }
  @slot.change(it => it = KeptDraft { code: earlier.code, name: earlier.name else it.name })
  @outcome = :changed_shelf
}

fn change_to(next: Str, next_outcome: Outcome) {
  @history.record(Earlier { code: @shelf_code })
  @slot.change(it => it.code = next)
  @outcome = next_outcome
  sound.clink(1)
}

fn refuse(why: Refusal) {
  @outcome = :refused(why)
  sound.knock()
}

// Undo would otherwise erase what another tab has done.
fn forget_edits() {
  @history.clear()
  @outcome = :changed_shelf
}
