// The workshop's edits. Each gives a new shelf, or else fails with the reason that it can't be
// made.
import random
import ./code { hexagon }
import ./hex { Cell, Direction }
import ./mug { Mug }
import ./packer
import ./shelf { Shelf }

// These are what can be done to one cell.
pub type Tool = set_or_turn | take_off | cut_or_mend

pub table Refusal | words: Str {
  cut_away        | "That cell is cut away."
  no_place        | "A mug's handle would have no place there."
  no_turn         | "The handle has no other free cell to turn to."
  no_mug          | "There's no mug there to take off."
  body_there      | "A mug is there, so it can't be cut away."
  handle_there    | "A handle is there, so it can't be cut away."
  no_room         | "There's no room for another mug."
  is_clear        | "The hexagon is clear already."
  nothing_to_undo | "There's nothing to undo."
}

pub fn empty() -> Shelf { Shelf(hexagon) }

pub fn use_tool(draft: Shelf, tool: Tool, cell: Cell) -> Shelf fails Refusal {
  match (tool, draft.mug_at(cell)) {
    (:set_or_turn, none) => set_mug(draft, cell)
    (:set_or_turn, some(mug)) => turn(draft, mug)
    (:take_off, none) => fail :no_mug
    (:take_off, some(mug)) => draft.without_mug(mug)
    (:cut_or_mend, none) => if draft.cells.has(cell) {
      draft.without_cell(cell)
    } else {
      draft.with_cell(cell)
    }
    (:cut_or_mend, some(mug)) => fail if mug.body == cell { :body_there } else { :handle_there }
  }
}

fn set_mug(draft: Shelf, body: Cell) -> Shelf fails Refusal {
  if not draft.cells.has(body) { fail :cut_away }
  with_first_fit(draft, body, from: :east, tries: 6) else fail :no_place
}

fn turn(draft: Shelf, mug: Mug) -> Shelf fails Refusal {
  next = mug.facing.turned(:clockwise)
  with_first_fit(draft.without_mug(mug), mug.body, from: next, tries: 5) else fail :no_turn
}

// Adds a mug whose handle faces the first way that fits, going clockwise.
fn with_first_fit(take draft: Shelf, body: Cell, from: Direction, tries: Int) -> Shelf? {
  for steps in 0..tries {
    if draft.add(Mug { body, facing: Direction.all[(Int(from) + steps) % 6] }) { return draft }
  }

  none
}

pub fn pack(take draft: Shelf, seed: Int) -> Shelf fails Refusal {
  if draft.find_room() is none { fail :no_room }
  var rng = random.new(seed)
  packer.fill(edit draft, edit rng)
  draft
}

pub fn clear(draft: Shelf) -> Shelf fails Refusal {
  if draft == empty() { fail :is_clear }
  empty()
}
