// The drawing and the lengths left, which show one crossing at a time.
import test_tabs { BrowserTab, css, wait }
import ./reading { hold, key_in, lanes, lengths_left, notices, open_with, sample_lanes, turn_to }
import ./rules/helpers { joiner }

with test_tabs

const doctor = joiner("the doctor", :arnsay)

fn on_the_quay(tab: BrowserTab) -> Text { tab.texts(css(".on-quay text")).join(" ") }

fn count_on_deck(tab: BrowserTab) -> Int { tab.count(css(".parked:not(.on-quay)")) }

// The crossing, what's left of the port lane, how many are on deck, and who is on which quay.
fn shown(tab: BrowserTab) -> (Text, Text, Int, Text) {
  expect tab.texts(css(".spare"))[0] == lengths_left(tab)[0]
  quay = tab.texts(css(".caption")).last() else panic("the quay has a caption")
  crossing = tab.texts(css(".crossing")).join("").replace("Lengths left from ", "")
  (crossing, lengths_left(tab)[0], count_on_deck(tab), "{quay}: {on_the_quay(tab)}")
}

test "each page shows one crossing, and an island's opens on the arrival" {
  tab = open_with([doctor])
  key_in(tab, "The doctor", "1")
  expect shown(tab) == ("Kirkhaven to Arnsay", "1.9 m", 10, "Kirkhaven quay: Magnus")
  turn_to(tab, "Arnsay")
  expect shown(tab) == ("Kirkhaven to Arnsay", "1.9 m", 10, "Arnsay quay: doctor")
  tab.click("Leaving")
  expect shown(tab) == ("Arnsay to Bruna", "1.5 m", 8, "Arnsay quay: ")
  tab.click("Arriving")
  expect count_on_deck(tab) == 10
  tab.click("Leaving")
  turn_to(tab, "Bruna")
  expect shown(tab) == ("Arnsay to Bruna", "1.5 m", 8, "Bruna quay: ")
  turn_to(tab, "Calfholm")
  expect shown(tab) == ("Bruna to Calfholm", "11.1 m", 5, "Calfholm quay: ")
  expect not tab.is_visible("Leaving")
}

test "Wave aboard follows the calls from port to port" {
  set_time_limit(2m)
  tab = open_with([doctor, joiner("the baker", :arnsay)])
  key_in(tab, "The doctor", "1")
  turn_to(tab, "Wave aboard")
  for _ in 0..9 { tab.click("Wave on") }
  expect shown(tab) == ("Kirkhaven to Arnsay", "1.9 m", 10, "Kirkhaven quay: Magnus")
  for expected in [1, 0] {
    tab.click("Wave on")
    expect shown(tab) == ("Arnsay to Bruna", "1.5 m", 8, "Arnsay quay: baker")
    expect tab.count(css(".expected")) == expected
  }
}

test "on arrival, a joiner is dragged to a lane, and keeps it if she's put back on the quay" {
  tab = open_with([doctor])
  tab.set_reduced_motion(true)
  turn_to(tab, "Arnsay")
  for (x, y) in [(85.0, 110.0), (120.0, 360.0)] {
    hold(tab, "the doctor", x, y)
    tab.pointer_up()
    expect lanes(tab)[1] == "{sample_lanes[1]}, The doctor" and on_the_quay(tab) == "doctor"
  }

  expect notices(tab).is_empty()
}

test "at an island, a finger carries a vehicle off to the quay at its own port" {
  tab = open_with([])
  tab.set_reduced_motion(true)
  turn_to(tab, "Bruna")
  tab.finger_down(css("#deck"), 47.0, 100.0)
  wait(1s)
  for x in [120.0, 100.0] { tab.finger_move(css("#deck"), x, 360.0) }
  expect tab.count(css(".parked.held")) == 1
  tab.finger_up()
  expect lanes(tab)[3].ends_with("The feed truck") and on_the_quay(tab) == ""
}
