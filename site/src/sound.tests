import test_tabs { css, open_tab, wait }
import ./helpers/steps { fire, twist }

with test_tabs

test "a shelf can be jammed, twisted and fired with the sound on" {
  set_time_limit(120s)
  tab = open_tab("/")
  tab.set_frame_rate(4)
  twist(tab, 3, "clockwise")
  twist(tab, 3, "counterclockwise")
  fire(tab)
  expect tab.count(css(".stage-done")) == 1
}

test "the sound stays off once it's turned off" {
  tab = open_tab("/")
  expect tab.attribute("Sound", "aria-pressed") == "true"
  tab.click("Sound")
  tab.reload()
  expect tab.attribute("Sound", "aria-pressed") == "false"
}

// This has the notes that were played since it was last hushed.
shared type FakeSpeaker { notes: List<Note> = [] }

FakeSpeaker is Speaker {
  fn play(edit self, note: Note) { @notes.push(note) }
  fn hush(edit self) { @notes.clear() }
}

test "turning the sound off as the kiln cools stops its chimes" with Speaker = FakeSpeaker {} {
  tab = open_tab("/")
  twist(tab, 3, "counterclockwise")
  tab.click("Add it and fire")
  wait(3300ms)
  expect tab.is_visible("Cooling…") and Speaker.notes.any(note => note.delay >= 0.5)
  tab.click("Sound")
  expect Speaker.notes.is_empty()
}

test "nothing sounds while the switch is off, whenever and wherever it was pressed"
    with Speaker = FakeSpeaker {} {
  (tab, other) = (open_tab("/"), open_tab("/"))
  switched = each(tab, other)
  off_at = each(0..5)
  tab.focus(css("#mug-3"))

  // These are a jam, a twist, and then a firing's clink and its chimes.
  for step, (key, time) in [("right", 0s), ("left", 0s), ("f", 800ms), ("z", 2500ms), ("z", 3s)] {
    if step == off_at { switched.click("Sound") }
    tab.press(key)
    wait(time + 50ms)
    expect Speaker.notes.is_empty() == (step >= off_at)
  }

  switched.click("Sound")
  tab.click("Play it again")
  twist(tab, 3, "counterclockwise")
  expect Speaker.notes.size == 1
}
