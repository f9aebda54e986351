import time { Date }
import ../helpers/codes { no_cells, ring, ring_with_no_way, ring_with_room }
import ./daily

test "a shelf with a par can be played" {
  :playable(level) = check(ring, " Ring ") else panic("it has a par")
  expect level.id == :handmade(ring) and level.name == "Ring" and level.par == 3
  expect code.read(ring) == level.shelf
}

test "any other code has its flaw" {
  (text, flaw) = each(
    (ring[..42], Flaw.not_a_shelf),
    (ring_with_room, Flaw.has_room),
    (ring_with_no_way, Flaw.dead_end),
    (no_cells, Flaw.dead_end),
  )
  expect check(text, "") == :flawed(flaw)
}

// No shelf that fits the hexagon is known to be too tangled. This is the worst that a search found
// with a par, and it takes 920 arrangements.
test "the most tangled shelf that's known still has a par" {
  expect check("o2oo-25oo5-oox61o-oo4o2oo-53o5o6-oo4o4-o4o4", "") is :playable(_)
  expect Flaw.too_tangled.words == "This one is too tangled to check."
}

test "a name is trimmed, and cut to 24 characters" {
  expect name_from(each("", " \t\n", "\u{a0}\u{3000}")) == "Handmade Shelf"
  expect name_from("  Tom & Zoë's <b>#1\u{a0}") == "Tom & Zoë's <b>#1"
  expect name_from("W".repeat(23) + " W") == "W".repeat(23)

  letter = each("W", "ë", "e\u{308}", "☕", "👩\u{200d}🎨")
  expect name_from("  " + letter.repeat(30)) == letter.repeat(24)
}

// Otherwise a name would change on its way through a link or the dresser.
test "a name that's been tidied stays as it is" (typed: Text) {
  expect name_from(name_from(typed)) == name_from(typed)
}

// The copy's link opens under its whole name, with as many cells and mugs, and the same par.
fn expect_copy_plays(original: Level, name: Str) {
  copied = copy_of(original) else panic("it fits")
  :playable(opened) = check(copied.code, copied.name) else panic("it has a par")
  expect opened.name == name and opened.par == original.par
  expect opened.shelf.cells.size == original.shelf.cells.size
  expect opened.shelf.mugs.size == original.shelf.mugs.size
}

test "every numbered shelf has a copy that plays, but for the two that the hexagon can't hold" {
  number = each(1..=18)
  original = levels.all[number - 1]
  if number is 13 | 15 {
    expect copy_of(original) is none
  } else {
    expect_copy_plays(original, original.name)
  }
}

test "every daily shelf of 2027 has a copy that plays, and is named for its date" {
  set_time_limit(120s)
  new_year = Date.of(2027, 1, 1) else panic("that's a date")
  for day in 0..365 {
    date = new_year.plus_days(day) else panic("that's a date")
    expect_copy_plays(daily.level(date), "Daily Firing {date}")
  }
}

test "a handmade shelf's copy has its own code, even if that's off center" {
  cornered = "o1ox-6oo4x-xo4oxx-xxxxxxx-xxxxxx-xxxxx-xxxx"
  :playable(level) = check(cornered, "Corner") else panic("it has a par")
  expect copy_of(level) == ShelfCopy { code: cornered, name: "Corner" }
}
