// Moving a vehicle with the keys.
import test_tabs { css, open_tab }
import ./helpers/handling { key_in }
import ./helpers/reading { lanes, line_of, note_beside, notices, sample_lanes }

with test_tabs

test "the arrows choose a vehicle, and with Shift they carry it along and into the next lane" {
  tab = open_tab("/")
  held = each("shift", "alt+shift")
  tab.focus(css("[role=tree]"))
  for _ in 0..2 { tab.press("down") }
  tab.press("{held}+down")
  expect lanes(tab)[0] == "The feed truck, Erlend's tractor, Flatbed trailer, The nurse"
  tab.press("{held}+down")
  expect lanes(tab)[1] == "The nurse, {sample_lanes[1]}"
  for _ in 0..2 { tab.press("{held}+up") }
  expect lanes(tab) == sample_lanes
}

test "a digit or a sideways arrow sends a vehicle to the stern of another lane" {
  tab = open_tab("/")
  tab.click(line_of("The nurse"))
  tab.press("1")
  expect lanes(tab) == sample_lanes
  tab.press("3")
  expect lanes(tab)[2] == "{sample_lanes[2]}, The nurse"
  tab.press("shift+left")
  expect lanes(tab)[1] == "{sample_lanes[1]}, The nurse"
  tab.press("0")
  expect lanes(tab)[3] == "{sample_lanes[3]}, The nurse"
}

test "Alt and a digit is left to the browser, which changes tabs with it" {
  tab = open_tab("/")
  key_in(tab, "The nurse", "alt+2")
  expect lanes(tab) == sample_lanes
}

test "no key that's held with Ctrl, Meta or Alt alone writes in the book" {
  set_time_limit(2m)
  tab = open_tab("/")
  held = each("ctrl", "meta", "alt")
  tab.click(line_of("The nurse"))
  for key in ["0", "1", "2", "3", "up", "down"] { tab.press("{held}+{key}") }
  expect tab.is_disabled("Undo")
}

test "keys on a trailer move its vehicle, and are refused as a drag is" {
  tab = open_tab("/")
  tab.click(line_of("Flatbed trailer"))
  tab.press("shift+down")
  expect notices(tab) == [
    "Not moved. Erlend's tractor, with the flatbed trailer, would overfill the middle lane by 4.5 m "
      + "from Kirkhaven to Arnsay.",
  ]
  expect lanes(tab) == sample_lanes
  tab.press("shift+up")
  expect lanes(tab)[0] == "The feed truck, Erlend's tractor, Flatbed trailer, The nurse"
}

test "the other lanes say whether they would take the chosen vehicle" {
  tab = open_tab("/")
  tab.click(line_of("Magnus"))
  expect note_beside(tab, "Middle lane") == "5.1 m too short for Magnus from Kirkhaven to Arnsay."
  expect note_beside(tab, "Starboard lane") == "Too low for the boat trailer."
  tab.click(line_of("The nurse"))
  expect note_beside(tab, "Port lane") == "Open to the sky."
  expect note_beside(tab, "Starboard lane") == "Room here for the nurse."
}
