// The workshop's edits. Each gives a new shelf, or else fails with the reason that it can't be
// made.
import random
import ./code { hexagon }
import ./hex { Cell, Direction }
import ./mug { Mug }
import ./packer
import ./shelf { Shelf }

// These are what can be done to one cell.
pub type Tool = set_or_turn | take_off | cut_or_mend

pub table Refusal | words: Str {
  cut_away        | "That cell is cut away."
  no_place        | "A mug's handle would have no place there."
  no_turn         | "The handle has no other free cell to turn to."
  no_mug          | "There's no mug there to take off."
  body_there      | "A mug is there, so it can't be cut away."
  handle_there    | "A handle is there, so it can't be cut away."
  no_room         | "There's no room for another mug."
  is_clear        | "The hexagon is clear already."
  nothing_to_undo | "There's nothing to undo."
}

pub fn empty() -> Shelf { Shelf(hexagon) }

pub fn use_tool(draft: Shelf, tool: Tool, cell: Cell) -> Shelf fails Refusal {
  spec is_bare = every mug in draft.mugs { not mug.covers(cell) }

  // No tool moves, adds or loses a mug or a cell, except at the cell that it's used on.
  claim if succeeds {
    every mug: Mug {
      (if draft.mugs.has(mug) and not mug.covers(cell) { result.mugs.has(mug) })
        and (if result.mugs.has(mug) { draft.mugs.has(mug) or tool == :set_or_turn })
    }
  }

  claim if succeeds {
    every other: Cell {
      (result.cells.has(other) != draft.cells.has(other))
        == (tool == :cut_or_mend and other == cell)
    }
  }

  // Only a cell that has nothing in it is cut or mended, and only a mug is taken off.
  claim if tool == :cut_or_mend { succeeds == is_bare }
  claim if tool == :take_off { fails == is_bare }
  claim if tool == :take_off and succeeds {
    every mug in result.mugs { not mug.covers(cell) }
  }

  // A new mug's handle takes the first free neighbor, clockwise from the right.
  claim if tool == :set_or_turn and is_bare {
    spec start = Mug { body: cell, facing: :east }
    if succeeds {
      gains_first_fit(draft, result, start, 0)
    } else {
      not fits_by(draft, start, 0, 6)
    }
  }

  // A turned one takes the next, clockwise from where it was.
  claim every mug in draft.mugs {
    if tool == :set_or_turn and mug.covers(cell) {
      spec others = draft.without_mug(mug)
      if succeeds {
        gains_first_fit(others, result, mug, 1)
      } else {
        not fits_by(others, mug, 1, 6)
      }
    }
  }

  match (tool, draft.mug_at(cell)) {
    (:set_or_turn, none) => {
      if not draft.cells.has(cell) { fail :cut_away }
      with_first_fit(draft, Mug { body: cell, facing: :east }, 0) else fail :no_place
    }
    (:set_or_turn, some(mug)) => with_first_fit(draft.without_mug(mug), mug, 1) else fail :no_turn
    (:take_off, none) => fail :no_mug
    (:take_off, some(mug)) => draft.without_mug(mug)
    (:cut_or_mend, none) => if draft.cells.has(cell) {
      draft.without_cell(cell)
    } else {
      draft.with_cell(cell)
    }
    (:cut_or_mend, some(mug)) => fail if mug.body == cell { :body_there } else { :handle_there }
  }
}

// Adds the mug with its handle swung clockwise, by the fewest steps from `least` on that fit.
fn with_first_fit(draft: Shelf, mug: Mug, least: Int) -> Shelf? {
  proved require 0 <= least <= 6
  claim if result is some(after) {
    after.cells == draft.cells and gains_first_fit(draft, after, mug, least)
  }

  claim if result is none { not fits_by(draft, mug, least, 6) }

  for steps in least..6 {
    invariant not fits_by(draft, mug, least, steps)

    var after = copy draft
    if after.add(Mug { body: mug.body, facing: Direction.all[(Int(mug.facing) + steps) % 6] }) {
      return after
    }
  }

  none
}

pub fn pack(take draft: Shelf, seed: Int) -> Shelf fails Refusal {
  claim fails == (draft.find_room() is none)
  claim if succeeds { result.find_room() is none }
  claim if succeeds {
    result.cells == draft.cells and draft.mugs.is_prefix_of(result.mugs)
  }

  if draft.find_room() is none { fail :no_room }
  var rng = random.new(seed)
  packer.fill(edit draft, edit rng)
  draft
}

pub fn clear(draft: Shelf) -> Shelf fails Refusal {
  if draft == empty() { fail :is_clear }
  empty()
}

// What follows is the vocabulary of the claims above.

// The mug, with its handle this many steps further round clockwise.
spec fn swung(mug: Mug, steps: Int) -> Mug {
  Mug { body: mug.body, facing: Direction.all[(Int(mug.facing) + steps).floor_mod(6)] }
}

spec fn fits_by(shelf: Shelf, mug: Mug, from: Int, to: Int) -> Bool {
  any steps in from..to { shelf.has_room_for(swung(mug, steps)) }
}

// The shelf has one more mug, which is this one swung by the fewest steps that fit.
spec fn gains_first_fit(before: Shelf, after: Shelf, mug: Mug, least: Int) -> Bool {
  any steps in least..6 {
    after.mugs == before.mugs + [swung(mug, steps)] and not fits_by(before, mug, least, steps)
  }
}
