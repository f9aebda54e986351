const new_year = Date.of(2027, 1, 1) else panic("that's a date")

test "each day's shelf looks full, and can be opened in just its par" {
  set_time_limit(120s)
  today = level(new_year.plus_days(each(0..60)) else panic("that's a date"))
  expect today.shelf.find_room() is none
  expect solver.solve(today.shelf) is :way(twists) and twists.size == today.par
}

test "a day's shelf depends on its date and on nothing else" {
  next_day = new_year.plus_days(1) else panic("that's a date")
  expect level(new_year) == level(new_year)
  expect level(new_year).shelf != level(next_day).shelf
}
