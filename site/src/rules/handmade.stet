// A shelf that a player has packed. It's known by its code, and can be played only if it has a par.
import unicode
import ./centering
import ./code
import ./levels { Level }
import ./solver

const longest_name = 24
pub const default_name = "Handmade Shelf"

pub table Flaw | words: Str {
  not_a_shelf  | "That link isn't a shelf."
  has_room     | "There's room already."
  dead_end     | "There's no way to make room."
  too_tangled  | "This one is too tangled to check."
}

pub type Checked = playable(Level) | flawed(Flaw)

pub fn check(shelf_code: Str, name: Str) -> Checked {
  // The shelf that's played is the code's, whatever its name. It starts with no room, and its par
  // is the fewest twists that make some.
  claim if result is :playable(level) {
    level.id == :handmade(shelf_code)
      and code.read(shelf_code) == level.shelf
      and level.shelf.find_room() is none
      and solver.is_par(level.shelf, level.par)
  }

  // A shelf is refused only for the reason that's given.
  claim (result == :flawed(:not_a_shelf)) == (code.read(shelf_code) is none)
  claim if code.read(shelf_code) is some(shelf) {
    (result == :flawed(:has_room)) == (shelf.find_room() is not none)
      and (result == :flawed(:dead_end)) == (solver.solve(shelf) == :dead_end)
      and (result == :flawed(:too_tangled)) == (solver.solve(shelf) == :gave_up)
  }

  shelf = code.read(shelf_code) else return :flawed(:not_a_shelf)
  match solver.solve(shelf) {
    :way(twists) if twists.is_empty() => :flawed(:has_room)
    :way(twists) => :playable(Level {
      id: :handmade(shelf_code),
      name: name_from(name),
      note: "",
      par: twists.size,
      shelf,
    })
    :dead_end => :flawed(:dead_end)
    :gave_up => :flawed(:too_tangled)
  }
}

// A shelf as a link or the workshop takes it.
pub data ShelfCopy { code: Text, name: Text }

// The level's starting arrangement and its name. It's none if the hexagon can't hold the shelf.
pub fn copy_of(level: Level) -> ShelfCopy? {
  // A friend gets just the cells and mugs of the centered shelf.
  claim if level.id is not :handmade(_) {
    match centering.centered(level.shelf) {
      none => result is none
      some(placed) => result is some(copied)
        and code.read(copied.code) is some(opened)
        and code.has_just(placed, opened.cells, opened.mugs)
    }
  }

  // A handmade shelf stays where its maker put it, since another code would be another shelf.
  if level.id is :handmade(own) { return ShelfCopy { code: own, name: level.name } }
  ShelfCopy {
    code: code.write(try centering.centered(level.shelf)),
    name: if level.id is :daily(date) { "{level.name} {date}" } else { level.name },
  }
}

// A cut can leave a space at the end, so it's trimmed twice.
pub fn tidy(typed: Str) -> Str {
  unicode.trim(unicode.first_graphemes(unicode.trim(typed), longest_name))
}

pub fn name_from(typed: Str) -> Text {
  name = tidy(typed)
  if name.is_empty() { default_name } else { name }
}
