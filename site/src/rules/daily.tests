import codec
import sha256
import ./picture

const new_year = Date.of(2027, 1, 1) else panic("that's a date")

test "each day's shelf looks full, and can be opened in just its par" {
  set_time_limit(120s)
  today = level(new_year.plus_days(each(0..60)) else panic("that's a date"))
  expect today.shelf.find_room() is none
  expect solver.solve(today.shelf) is :way(twists) and twists.size == today.par
}

test "a day's shelf depends on its date and on nothing else" {
  next_day = new_year.plus_days(1) else panic("that's a date")
  expect level(new_year) == level(new_year)
  expect level(new_year).shelf != level(next_day).shelf
}

// Stars are saved by date, so a date's shelf must never change. If either test below fails, undo
// the change to the seed, the packer, the solver or the rules, or else keep the old way for past
// dates.

fn picture_on(date: Str) -> Text {
  picture.write(level(Date.parse(date) else panic("that's a date")).shelf)
}

test "these dates have these shelves" {
  expect picture_on("2027-01-09") == """
       → + +
      → + ↗ .
     ↘ ↘ . ↙ ↘
    ↘ + + + ↙ +
     + → + + ↙
      → + ↘ +
       + ← +
    """
  expect picture_on("2028-02-29") == """
      + . ↙ . +
     ↙ ↖ + → + ↖
    + . ↘ + ↘ + ←
     + ← + ↖ + +
      + ← → + ↗
    """
}

// A change to the search's limits may touch only a few days.
test "no shelf or par in 2027 has changed" {
  set_time_limit(120s)
  var year = sha256.Sha256()
  for day in 0..365 {
    today = level(new_year.plus_days(day) else panic("that's a date"))
    year.add("{today.id.saved_name()} {today.par}\n{picture.write(today.shelf)}\n")
  }

  expect codec.hex(year.digest())
    == "16f1891696cf7f9d97bd7436469326e3bfeec98280ccc73dc39e73c09b5b7959"
}
