// No shelf is known on which a hint gives up, so a page test can't get to these words.
test "a hint that gave up doesn't say that there's no way" {
  expect hint_message(:gave_up) == "No short way was found from here. Undo a twist or two."
}
