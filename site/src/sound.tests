import test_tabs { css, open_tab, wait }
import ./helpers { fire, twist }

with test_tabs

test "a shelf can be jammed, twisted and fired with the sound on" {
  set_time_limit(120s)
  tab = open_tab("/")
  tab.set_frame_rate(4)
  twist(tab, 3, "clockwise")
  twist(tab, 3, "counterclockwise")
  fire(tab)
  expect tab.count(css(".stage-done")) == 1
}

test "the sound stays off once it's turned off" {
  tab = open_tab("/")
  expect tab.attribute("Sound", "aria-pressed") == "true"
  tab.click("Sound")
  tab.reload()
  expect tab.attribute("Sound", "aria-pressed") == "false"
}

// This has the notes that were played since it was last hushed.
shared type FakeSpeaker { notes: List<Note> = [] }

FakeSpeaker is Speaker {
  fn play(edit self, note: Note) { @notes.push(note) }
  fn hush(edit self) { @notes.clear() }
}

test "turning the sound off as the kiln cools stops its chimes" with Speaker = FakeSpeaker {} {
  tab = open_tab("/")
  twist(tab, 3, "counterclockwise")
  tab.click("Add it and fire")
  wait(3300ms)
  expect tab.is_visible("Cooling…") and Speaker.notes.any(note => note.delay >= 0.5)
  tab.click("Sound")
  expect Speaker.notes.is_empty()
}
