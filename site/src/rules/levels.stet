// The shelves to play, from the easiest to the hardest. picture.stet explains the drawings.
import time { Date }
import ./picture { shelf_of }
import ./shelf { Shelf }

pub type LevelId = numbered(Int) | daily(Date) | handmade(code: Text)

// `par` is the fewest twists that make room.
pub data Level { id: LevelId, name: Text, note: Text, par: Int, shelf: Shelf }

pub fn LevelId.title(self) -> Text {
  match self {
    :numbered(number) => "Shelf {number}"
    :daily(date) => "Shelf for {date}"
    :handmade(_) => "Handmade"
  }
}

// Every handmade shelf's saved name is this and then its code, and no other shelf's begins so.
pub const handmade_prefix = "handmade/"

// Stars are saved under this, so it must never change.
pub fn LevelId.saved_name(self) -> Text {
  match self {
    :numbered(number) => "{number}"
    :daily(date) => "{date}"
    :handmade(code) => "{handmade_prefix}{code}"
  }
}

// A handmade shelf's stars and round are never saved under another shelf's name.
pub proof fn handmade_name_is_its_own(code: Text, other: LevelId) {
  require other != :handmade(code)
  claim other.saved_name() != LevelId.handmade(code).saved_name()
}

// This picks the level's glazes.
pub fn LevelId.seed(self) -> Int {
  match self {
    :numbered(number) => number
    :daily(date) => date.day_number()
    :handmade(code) => code.bytes.sum(mark => Int(mark))
  }
}

// Returns the level that comes after this one, if it's in the list and isn't the last.
pub fn after(id: LevelId) -> Level? {
  position = try all.find_where(level => level.id == id)
  all.get(position + 1)
}

pub const all: List<Level> = [
  Level {
    id: :numbered(1),
    name: "First Firing",
    note: "A mug needs two gold cells, side by side. Swing one handle out of the way.",
    par: 1,
    shelf: shelf_of("""
       + → +
      ↗ . + ←
       + ← .
      """),
  },
  Level {
    id: :numbered(2),
    name: "Gears",
    note: "A handle turns any handle that it meets.",
    par: 1,
    shelf: shelf_of("""
       . + ↘
      + ↗ + +
       ↖ ↗ .
      """),
  },
  Level {
    id: :numbered(3),
    name: "Elbow Room",
    note: "A handle shoves any mug that it meets, one cell along.",
    par: 1,
    shelf: shelf_of("""
       ↙ + ←
      + → + .
       . → +
      """),
  },
  Level {
    id: :numbered(4),
    name: "Two Steps",
    note: "Nothing can go over the edge, so one twist often has to clear the way for another.",
    par: 2,
    shelf: shelf_of("""
       . + +
      + ↗ ↙ ↖
       ↖ + +
        . ↗
      """),
  },
  Level {
    id: :numbered(5),
    name: "The Queue",
    note: "A mug that's shoved will shove the next one in line.",
    par: 2,
    shelf: shelf_of("""
       . + + ←
      + ↗ + ← .
       ↖ . + ←
      """),
  },
  Level {
    id: :numbered(6),
    name: "Knock-on",
    note: "A sliding mug turns any handle that it meets from the side.",
    par: 2,
    shelf: shelf_of("""
        + + ←
       ↗ + ← ↘
      . ↙ + ↙ +
       + ↗ + .
      """),
  },
  Level {
    id: :numbered(7),
    name: "Elevenses",
    note: "A twist that jams costs nothing, so try things.",
    par: 2,
    shelf: shelf_of("""
        . → +
       ↘ → + ↘
      . + + + +
       + ↗ ↗ ↙
        ↖ . +
      """),
  },
  Level {
    id: :numbered(8),
    name: "Short Order",
    note: "Watch the gaps, and not the mugs. Where can each one go?",
    par: 3,
    shelf: shelf_of("""
        + + .
       ↗ ↘ ↖ +
      . ↙ + ↘ ↖
       + + ← +
      """),
  },
  Level {
    id: :numbered(9),
    name: "Honeycomb",
    note: "There are three gaps, and you only need two of them.",
    par: 3,
    shelf: shelf_of("""
        + → +
       + ↖ + ←
      . ↖ + + .
       ↘ ↗ ↙ ↖
        + + .
      """),
  },
  Level {
    id: :numbered(10),
    name: "Lozenge",
    note: "A shove can't always be twisted back, but Undo is free.",
    par: 3,
    shelf: shelf_of("""
         + .
        + ↖ ↘
       ↗ ↘ . +
      + + + + +
       ↖ ↖ ↗ ↗
        + + .
         ↖ ↖
      """),
  },
  Level {
    id: :numbered(11),
    name: "Market Day",
    note: "One twist can send a gap a long way.",
    par: 3,
    shelf: shelf_of("""
       . + + ↙
      + ↗ ↗ + +
       ↖ + ← ↗
      ↘ ↘ + + ←
       + + ↖ .
      """),
  },
  Level {
    id: :numbered(12),
    name: "Clockwork",
    note: "Look for handles that are lined up like gears.",
    par: 4,
    shelf: shelf_of("""
        + ↘ + .
       + ↖ + ↖ +
      ↗ + ← + + ↖
       + + ← ↖ ↖
        ↖ . → +
      """),
  },
  Level {
    id: :numbered(13),
    name: "Pyrometric Cone",
    note: "The corners are tight, and the gaps are far apart.",
    par: 4,
    shelf: shelf_of("""
            ↙
           + +
          ↙ ↗ +
         + ↙ ↗ ↘
        + + + ← +
       ↗ → + + ↙ +
      + ← . ↗ + ↗ .
      """),
  },
  Level {
    id: :numbered(14),
    name: "Tall Order",
    note: "Work backward. Which twist could be the last?",
    par: 4,
    shelf: shelf_of("""
         + + ↙
        ↗ ↗ + .
       . ↙ → + +
      ↘ + + ↘ ↗ +
       + ↙ ↖ + ↗
        + + ← +
         + ← ↗
      """),
  },
  Level {
    id: :numbered(15),
    name: "Hourglass",
    note: "Everything has to get through the middle.",
    par: 5,
    shelf: shelf_of("""
      . + + ← + ↙
       ↗ + ← ↗ +
        + + ← +
       ↘ ↖ + ↗ ↘
      . + ↗ + ← +
      """),
  },
  Level {
    id: :numbered(16),
    name: "Wedding Set",
    note: "The couple asked for thirteen, and then remembered an aunt.",
    par: 5,
    shelf: shelf_of("""
        + . + ↘ .
       + ↖ ↗ ↘ + +
      ↘ ↖ + ↘ + ↙ ↖
       + + ↖ + + +
        . ↖ → + ↗
      """),
  },
  Level {
    id: :numbered(17),
    name: "Full House",
    note: "This is the big kiln. Take your time.",
    par: 6,
    shelf: shelf_of("""
         + + + +
        ↗ ↗ . ↖ ↖
       . + ← → + ↙
      ↘ + + → + + +
       + ↖ ↖ . + ↗
        → + ↘ ↗ +
         + ← + ↗
      """),
  },
  Level {
    id: :numbered(18),
    name: "Master Potter",
    note: "Nobody else in the studio thinks that it will fit.",
    par: 7,
    shelf: shelf_of("""
         + → + +
        ↙ ↖ ↙ + ↖
       + ↘ + ↗ → +
      . + + → + → +
       ↗ ↘ ↘ + → +
        . + + ↖ .
         → + + ←
      """),
  },
]
