// Finding a line of the outline by typing its name.
import test_tabs { BrowserTab, css, open_tab, wait }
import ../rules/helpers { car }
import ./helpers/handling { book, click_each, key_in, press_each }
import ./helpers/opening { open_with }
import ./helpers/reading { footprint, lanes, lengths_left, line_of, notices, sample_lanes }

with test_tabs

fn chosen(tab: BrowserTab) -> Text { tab.texts(css("[aria-selected=true] .line .name")).join("") }

test "typing a number plate finds its vehicle, and the digits move one again afterward" {
  tab = open_tab("/")
  for (plate, lane) in [("SV12 ABC", "2"), ("SV30 XYZ", "3")] {
    book(tab, plate)
    tab.press(lane)
  }

  expect lengths_left(tab) == ["1.9 m", "0.8 m", "1.0 m"]
  before = lanes(tab)
  key_in(tab, "The nurse", "s v 3 0")
  expect chosen(tab) == "SV30 XYZ" and lanes(tab) == before and notices(tab).is_empty()

  wait(2s)
  tab.press("0")
  expect lanes(tab)[3] == "{sample_lanes[3]}, SV30 XYZ"
  press_each(tab, "s v")
  key_in(tab, "The minister", "0")
  expect lanes(tab)[3] == "{sample_lanes[3]}, SV30 XYZ, The minister"
}

const first_keys: List<Text> = ["s", "t", "shift+m", "é", "4", "9", "alt+l"]

const later_keys: List<Text> =
  first_keys + ["0", "1", "2", "3", "0", "1", "2", "3", "space", "-", "shift", "backspace"]

fn any_of(keys: [Text]) -> Text { keys[Random.below(keys.size)] }

test "no name that's typed without a pause writes in the book" {
  set_time_limit(4m)
  tab = open_with([car("SV12 ABC"), car("T0 321"), car("4x4 10")])
  tab.click(line_of("The nurse"))

  // The keys are on the line, or on its menu's button.
  if each(false, true) { tab.press("tab") }
  for _ in 0..25 {
    wait(1s)
    tab.press(any_of(first_keys))
    for _ in 0..Random.below(12) {
      key = any_of(later_keys)
      if key != "shift" { wait(Duration.from_ms(Random.below(700))) }
      tab.press(key)
    }

    expect tab.is_disabled("Undo") and notices(tab).is_empty()
  }
}

test "a name goes on for three quarters of a second after each key" {
  tab = open_with([car("T0 123"), car("T0 132")])
  tab.click(line_of("The nurse"))
  for key in ["t", "0", "space", "1", "3"] {
    tab.press(key)
    wait(740ms)
  }

  expect chosen(tab) == "T0 132"
  wait(20ms)
  tab.press("2")
  expect lanes(tab)[1] == "{sample_lanes[1]}, T0 132"
}

test "a digit moves a line at once, however it was chosen after a name was typed" {
  set_time_limit(4m)
  tab = open_tab("/")
  key_in(tab, "The nurse", "t h e space v")
  expect chosen(tab) == "The vet"
  way = each("same line", "drawing", "menu", "down", "right", "enter", "home down", "shift+down")
  match way {
    "same line" => tab.click(line_of("The vet"))
    "drawing" => tab.click(footprint("the minister"))
    "menu" => click_each(tab, ["Options for the vet", "Move down"])
    else => press_each(tab, way)
  }

  name = chosen(tab)
  tab.press("0")
  expect lanes(tab)[3] == "{sample_lanes[3]}, {name}"
}

test "a space in a name doesn't press the line's menu button" {
  tab = open_tab("/")
  key_in(tab, "The nurse", "tab t space space")
  expect tab.count(css("[role=menu]")) == 0 and lanes(tab) == sample_lanes
}

test "a shortcut's letter doesn't begin a name" {
  tab = open_tab("/")
  key_in(tab, "The nurse", "0 ctrl+z 3")
  expect lanes(tab)[2] == "{sample_lanes[2]}, The nurse"
}
