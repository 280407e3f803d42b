import test_tabs { BrowserTab, css, open_tab }
import ./reading { key_in, turn_to }

with test_tabs

fn open_still() -> BrowserTab {
  tab = open_tab("/")
  tab.set_reduced_motion(true)
  tab
}

fn footprint(name: Str) -> Text { css(".parked[data-name=\"{name}\"] .footprint") }

// Measures a vehicle on the screen, and gives where it starts and ends, in meters from the front of
// its lane. The ruler is the port lane, which is 24 m long.
fn measured(tab: BrowserTab, name: Str, lane: Str) -> Text {
  pixels_per_meter = tab.bounding_box(css(".lane-port")).height / 24.0
  strip = tab.bounding_box(css(".lane-{lane}"))
  vehicle = tab.bounding_box(footprint(name))
  expect strip.x < vehicle.x < vehicle.x + vehicle.width < strip.x + strip.width

  from = (vehicle.y - strip.y).abs() / pixels_per_meter
  "{from.to_fixed(1)} to {(from + vehicle.height / pixels_per_meter).to_fixed(1)}"
}

test "the deck is drawn to scale, and follows the outline" {
  tab = open_still()
  expect measured(tab, "the nurse", "port") == "8.6 to 12.5"
  expect measured(tab, "Mrs Flett", "starboard") == "9.5 to 16.7"
  key_in(tab, "The nurse", "2")
  expect measured(tab, "the nurse", "middle") == "22.9 to 26.8"
  expect measured(tab, "Erlend's tractor", "port") == "8.6 to 18.2"
  expect tab.texts(css(".spare")) == ["5.8 m", "1.2 m", "5.3 m"]
}

test "at an island, the drawing marks just those who are boxed in there, and fades those ashore" {
  tab = open_still()
  expect tab.count(css(".parked.stuck")) == 4
  turn_to(tab, "Bruna")
  expect tab.texts(css(".parked.stuck text")).join(" ") == "Erlend's tractor oil tanker"
  expect tab.texts(css(".parked.ashore text")).join(" ") == "nurse school bus post van Magnus"
  expect tab.texts(css(".island-name")) == ["Bruna"]
}
