import test_tabs { open_blank_tab, open_tab }
import ./reading { key_in, lanes, notices, pick, sample_lanes }

with test_tabs

test "the plan is still there after a reload" {
  tab = open_tab("/")
  key_in(tab, "The nurse", "0")
  tab.reload()
  expect lanes(tab)[3] == "Magnus, Boat trailer, The nurse"
}

test "moves are undone and redone one at a time" {
  tab = open_tab("/")
  key_in(tab, "The nurse", "0 shift+up")
  tab.press("ctrl+z")
  expect lanes(tab)[3] == "Magnus, Boat trailer, The nurse"
  tab.click("Undo")
  expect lanes(tab) == sample_lanes and tab.is_disabled("Undo")
  tab.click("Redo")
  tab.press("ctrl+shift+z")
  expect lanes(tab)[3] == "The nurse, Magnus, Boat trailer" and tab.is_disabled("Redo")
}

test "a move that's refused, or that goes nowhere, leaves nothing to undo" {
  tab = open_tab("/")
  key_in(tab, "The feed truck", "3 shift+up")
  expect notices(tab).size == 1 and tab.is_disabled("Undo")
}

test "two tabs write in the same book, and neither undoes the other's work" {
  (first, second) = (open_tab("/"), open_tab("/"))
  key_in(first, "The nurse", "0")
  key_in(second, "The vet", "0")
  expect lanes(first)[3] == "Magnus, Boat trailer, The nurse, The vet"
  expect first.is_disabled("Undo") and second.is_enabled("Undo")
}

test "a saved plan that can't be read gives way to the sample, and the mate is told" {
  tab = open_blank_tab()
  tab.store(:local, "plan", "smudged")
  tab.visit("/")
  expect lanes(tab) == sample_lanes
  expect notices(tab) == ["The saved plan couldn't be read, so this is the sample load."]
}

test "a slip that was left open doesn't overwrite what another tab did to its booking" {
  (first, second) = (open_tab("/"), open_tab("/"))
  pick(first, "The vet", "Amend…")
  pick(second, "The vet", "Amend…")
  second.type("Who", "the locum")
  second.click("Save")
  first.click("Save")
  expect first.is_visible("Not saved. This booking has been changed or struck out in another tab.")
  expect lanes(second)[2].starts_with("The locum")
}
