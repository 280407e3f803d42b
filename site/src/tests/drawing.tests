// The drawing of the deck, and dragging there.
import test_tabs { BrowserTab, css, open_tab, wait }
import ./helpers/handling { hold, key_in, turn_to }
import ./helpers/reading { footprint, lanes, notices, sample_lanes }

with test_tabs

fn open_still() -> BrowserTab {
  tab = open_tab("/")
  tab.set_reduced_motion(true)
  tab
}

// Measures a vehicle on the screen, and gives where it starts and ends, in meters from the front of
// its lane. The ruler is the port lane, which is 24 m long.
fn measured(tab: BrowserTab, name: Str, lane: Str) -> Text {
  pixels_per_meter = tab.bounding_box(css(".lane-port")).height / 24.0
  strip = tab.bounding_box(css(".lane-{lane}"))
  vehicle = tab.bounding_box(footprint(name))
  expect strip.x < vehicle.x < vehicle.x + vehicle.width < strip.x + strip.width

  from = (vehicle.y - strip.y).abs() / pixels_per_meter
  "{from.to_fixed(1)} to {(from + vehicle.height / pixels_per_meter).to_fixed(1)}"
}

test "the deck is drawn to scale, and follows the outline" {
  tab = open_still()
  expect measured(tab, "the nurse", "port") == "8.6 to 12.5"
  expect measured(tab, "Mrs Flett", "starboard") == "9.5 to 16.7"
  key_in(tab, "The nurse", "2")
  expect measured(tab, "the nurse", "middle") == "22.9 to 26.8"
  expect measured(tab, "Erlend's tractor", "port") == "8.6 to 18.2"
  expect tab.texts(css(".spare")) == ["5.8 m", "1.2 m", "5.3 m"]
  tab.press("1")
  expect measured(tab, "the nurse", "port") == "18.2 to 22.1"
}

test "at an island, the drawing marks just those who are boxed in there, and leaves out those ashore" {
  tab = open_still()
  expect tab.count(css(".parked.stuck")) == 4
  turn_to(tab, "Bruna")
  expect tab.texts(css(".parked.stuck text")).join(" ") == "Erlend's tractor oil tanker"
  expect tab.texts(css(".parked text")).join(" ")
    == "feed truck Erlend's tractor birdwatchers oil tanker minister vet Mrs Flett"
  expect measured(tab, "Erlend's tractor", "port") == "8.6 to 18.2"
  expect tab.texts(css(".island-name")) == ["Bruna"]
}

test "a drag on the drawing shows what would happen, and is only written down when it's let go" {
  tab = open_still()
  hold(tab, "the nurse", 85.0, 110.0)
  expect tab.texts(css(".spare")) == ["5.8 m", "1.2 m", "5.3 m"]
  expect tab.count(css(".parked.stuck")) == 3 and lanes(tab) == sample_lanes
  tab.pointer_up()
  expect lanes(tab)[1].starts_with("The school bus, The nurse, The birdwatchers")
}

test "a drag on the drawing says that it won't fit before it's let go, and is refused" {
  tab = open_still()
  hold(tab, "the feed truck", 123.0, 280.0)
  expect tab.texts(css(".refusal")) == ["Too tall"]
  tab.point_at(css("#deck"), 85.0, 300.0)
  expect tab.texts(css(".refusal text")) == ["3.5 m too long", "from Kirkhaven to Arnsay"]
  tab.pointer_up()
  expect notices(tab) == [
    "Not moved. The feed truck would overfill the middle lane by 3.5 m from Kirkhaven to Arnsay.",
  ]
  expect lanes(tab) == sample_lanes
}

test "a drag on the drawing is called off by Escape, or by letting go outside it" {
  tab = open_still()
  hold(tab, "the nurse", 85.0, 360.0)
  if each(true, false) { tab.press("escape") } else { tab.point_at(css("#deck"), -40.0, 60.0) }
  tab.pointer_up()
  expect lanes(tab) == sample_lanes and tab.count(css(".carried")) == 0
  expect measured(tab, "the nurse", "port") == "8.6 to 12.5"
}

test "a vehicle that's lifted from the quay and put back keeps its turn" {
  tab = open_still()
  key_in(tab, "The nurse", "0")
  hold(tab, "Magnus", 20.0, 356.0)
  expect tab.count(css(".carried")) == 1
  tab.pointer_up()
  expect lanes(tab)[3] == "Magnus, Boat trailer, The nurse"
}

test "a finger carries a vehicle to the quay, unless it's interrupted" {
  tab = open_still()
  is_interrupted = each(true, false)
  tab.finger_down(css("#deck"), 47.0, 170.0)
  wait(1s)
  tab.finger_move(css("#deck"), 120.0, 360.0)
  if is_interrupted { tab.cancel_touch() } else { tab.finger_up() }
  expect lanes(tab)[3].ends_with("The nurse") == not is_interrupted
}

test "a click on the drawing chooses that vehicle for the keys" {
  tab = open_still()
  tab.click(css(".parked[data-name=\"the nurse\"]"))
  tab.press("shift+up")
  expect lanes(tab)[0].starts_with("The nurse, The feed truck")
}

test "a click on the drawing chooses a line just while the two pages are side by side" {
  (width, is_side_by_side) = each((1056, false), (1057, true))
  tab = open_still()
  tab.resize(width, 1100)
  expect (tab.bounding_box(css(".left")).y == tab.bounding_box(css(".right")).y) == is_side_by_side
  tab.click(footprint("the nurse"))
  expect tab.texts(css("[aria-selected=true] .line .name")).has("The nurse") == is_side_by_side
}
