// Finding a line of the outline by typing its name.
import test_tabs { BrowserTab, css, open_tab, wait }
import ./reading { key_in, lanes, lengths_left, line_of, notices, sample_lanes }

with test_tabs

fn chosen(tab: BrowserTab) -> Text { tab.texts(css("[aria-selected=true] .line .name")).join("") }

test "typing a number plate finds its vehicle, and the digits move one again afterward" {
  tab = open_tab("/")
  for (plate, lane) in [("SV12 ABC", "2"), ("SV30 XYZ", "3")] {
    tab.click("Book a vehicle")
    tab.type("Who", plate)
    tab.click("Add to the quay")
    tab.press(lane)
  }

  expect lengths_left(tab) == ["1.9 m", "0.8 m", "1.0 m"]
  before = lanes(tab)
  key_in(tab, "The nurse", "s v 3 0")
  expect chosen(tab) == "SV30 XYZ" and lanes(tab) == before and notices(tab).is_empty()

  wait(2s)
  tab.press("0")
  expect lanes(tab)[3] == "{sample_lanes[3]}, SV30 XYZ"
  for key in ["s", "v"] { tab.press(key) }
  key_in(tab, "The minister", "0")
  expect lanes(tab)[3] == "{sample_lanes[3]}, SV30 XYZ, The minister"
}
