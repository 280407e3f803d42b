// Saving, Undo and Redo, in one tab and in two.
import test_tabs { BrowserTab, open_blank_tab, open_tab }
import ./helpers/handling { click_each, key_in }
import ./helpers/opening { at_the_ramp }
import ./helpers/reading { lanes, notices, sample_lanes, ticked }

with test_tabs

test "the plan is still there after a reload" {
  tab = open_tab("/")
  key_in(tab, "The nurse", "0")
  tab.reload()
  expect lanes(tab)[3] == "Magnus, Boat trailer, The nurse"
}

test "moves are undone and redone one at a time" {
  tab = open_tab("/")
  key_in(tab, "The nurse", "0 shift+up")
  tab.press("ctrl+z")
  expect lanes(tab)[3] == "Magnus, Boat trailer, The nurse"
  tab.click("Undo")
  expect lanes(tab) == sample_lanes and tab.is_disabled("Undo")
  tab.click("Redo")
  tab.press("ctrl+shift+z")
  expect lanes(tab)[3] == "The nurse, Magnus, Boat trailer" and tab.is_disabled("Redo")
}

test "a move that's refused, or that goes nowhere, leaves nothing to undo" {
  tab = open_tab("/")
  key_in(tab, "The feed truck", "3 shift+up")
  expect notices(tab).size == 1 and tab.is_disabled("Undo")
}

test "two tabs write in the same book, and neither undoes the other's work" {
  (first, second) = (open_tab("/"), open_tab("/"))
  key_in(first, "The nurse", "0")
  key_in(second, "The vet", "0")
  expect lanes(first)[3] == "Magnus, Boat trailer, The nurse, The vet"
  expect first.is_disabled("Undo") and second.is_enabled("Undo")
}

test "a saved plan that can't be read gives way to the sample, and the mate is told" {
  tab = open_blank_tab()
  tab.store(:local, "plan", "smudged")
  tab.visit("/")
  expect lanes(tab) == sample_lanes
  expect notices(tab) == ["The saved plan couldn't be read, so this is the sample load."]
}

test "an open tab that can't read the saved plan keeps its last, and saves that at its next change" {
  tab = open_tab("/")
  key_in(tab, "The nurse", "0")
  tab.store(:local, "plan", "smudged")
  expect lanes(tab)[3] == "Magnus, Boat trailer, The nurse"
  expect notices(tab) == ["The saved plan couldn't be read, so this is the sample load."]
  key_in(tab, "The vet", "0")
  tab.reload()
  expect lanes(tab)[3] == "Magnus, Boat trailer, The nurse, The vet"
}

test "another tab's tick holds up an Undo here, and doesn't cost the step" {
  (first, second) = (open_tab("/"), at_the_ramp())
  key_in(first, "The nurse", "shift+up")
  second.click("Wave on")
  first.click("Undo")
  expect notices(first)
    == ["Not undone. You've waved the nurse aboard. Take the tick back with “Back one” first."]
  second.click("Back one")
  first.click("Undo")
  expect lanes(second) == sample_lanes
}

// Has a tab miss what another has just saved, as when the two act at the same moment.
fn miss_the_save(tab: BrowserTab, act: fn(BrowserTab)) {
  other = open_tab("/", browser: "other")
  act(other)
  tab.store(:local, "plan", other.stored(:local, "plan"), is_heard: false)
}

test "a tab that hasn't heard of a tick neither moves its vehicle nor ticks the next" {
  tab = at_the_ramp()
  miss_the_save(tab, other => click_each(other, ["Wave aboard", "Wave on"]))
  if each(true, false) { tab.click("Wave on") } else { key_in(tab, "The feed truck", "0") }
  tab.reload()
  tab.click("Wave aboard")
  expect ticked(tab) == ["The feed truck"] and lanes(tab) == sample_lanes
}

test "a tab that only learns of another's move as it writes can't undo that move" {
  tab = at_the_ramp()
  key_in(tab, "The vet", "0")
  miss_the_save(tab, other => key_in(other, "The minister", "0"))
  if each(true, false) { tab.click("Wave on") } else { key_in(tab, "The nurse", "0") }
  for _ in 0..2 { tab.press("ctrl+z") }
  expect lanes(tab)[3] == "Magnus, Boat trailer, The minister"
}
