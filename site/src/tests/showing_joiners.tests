// Which crossing each tab shows, and who is drawn there, when the run has joiners.
import test_tabs { BrowserTab, css, wait }
import ../rules/helpers { joiner }
import ./helpers/handling { book, click_each, hold, key_in, turn_to, wave_on }
import ./helpers/opening { doctor, open_with }
import ./helpers/reading {
  faded, lanes, lengths_left, next_call, note_beside, notices, sample_lanes,
}

with test_tabs

fn on_the_quay(tab: BrowserTab) -> Text { tab.texts(css(".on-quay text")).join(" ") }

fn count_on_deck(tab: BrowserTab) -> Int { tab.count(css(".parked:not(.on-quay)")) }

// The crossing, what's left of the port lane, how many are on deck, and who is on which quay.
fn shown(tab: BrowserTab) -> (Text, Text, Int, Text) {
  expect tab.texts(css(".spare"))[0] == lengths_left(tab)[0]
  quay = tab.texts(css(".caption")).last() else panic("the quay has a caption")
  crossing = tab.texts(css(".crossing")).join("").replace("Lengths left from ", "")
  (crossing, lengths_left(tab)[0], count_on_deck(tab), "{quay}: {on_the_quay(tab)}")
}

test "each page shows one crossing, and an island's opens on the arrival" {
  tab = open_with([doctor])
  key_in(tab, "The doctor", "1")
  expect shown(tab) == ("Kirkhaven to Arnsay", "1.9 m", 10, "Kirkhaven quay: Magnus")
  turn_to(tab, "Arnsay")
  expect shown(tab) == ("Kirkhaven to Arnsay", "1.9 m", 10, "Arnsay quay: doctor")
  tab.click("Leaving")
  expect shown(tab) == ("Arnsay to Bruna", "1.5 m", 8, "Arnsay quay: ")
  tab.click("Arriving")
  expect count_on_deck(tab) == 10
  tab.click("Leaving")
  turn_to(tab, "Bruna")
  expect shown(tab) == ("Arnsay to Bruna", "1.5 m", 8, "Bruna quay: ")
  turn_to(tab, "Calfholm")
  expect shown(tab) == ("Bruna to Calfholm", "11.1 m", 5, "Calfholm quay: ")
  expect not tab.is_visible("Leaving")
}

test "Wave aboard follows the calls from port to port" {
  set_time_limit(2m)
  tab = open_with([doctor, joiner("the baker", :arnsay)])
  key_in(tab, "The doctor", "1")
  turn_to(tab, "Wave aboard")
  wave_on(tab, 9)
  expect shown(tab) == ("Kirkhaven to Arnsay", "1.9 m", 10, "Kirkhaven quay: Magnus")
  for expected in [1, 0] {
    tab.click("Wave on")
    expect shown(tab) == ("Arnsay to Bruna", "1.5 m", 8, "Arnsay quay: baker")
    expect tab.count(css(".expected")) == expected and faded(tab).is_empty()
  }
}

test "on arrival, a joiner is dragged to a lane, and keeps it if she's put back on the quay" {
  tab = open_with([doctor])
  tab.set_reduced_motion(true)
  turn_to(tab, "Arnsay")
  for (x, y) in [(85.0, 110.0), (120.0, 360.0)] {
    hold(tab, "the doctor", x, y)
    tab.pointer_up()
    expect lanes(tab)[1] == "{sample_lanes[1]}, The doctor" and on_the_quay(tab) == "doctor"
  }

  expect notices(tab).is_empty()
}

test "at an island, a finger carries a vehicle off to the quay at its own port" {
  tab = open_with([])
  tab.set_reduced_motion(true)
  turn_to(tab, "Bruna")
  tab.finger_down(css("#deck"), 47.0, 100.0)
  wait(1s)
  for x in [120.0, 100.0] { tab.finger_move(css("#deck"), x, 360.0) }
  expect tab.count(css(".parked.held")) == 1
  tab.finger_up()
  expect lanes(tab)[3].ends_with("The feed truck") and on_the_quay(tab) == ""
}

test "a joiner with no lane waits at her own port, and is only left behind there" {
  tab = open_with([doctor])
  expect on_the_quay(tab) == "Magnus"
  expect tab.texts(css(".run li"))[..2] == [
    "Kirkhaven 7.40 10 of 11 aboard. Left on the quay: Magnus.",
    "Arnsay 8.15 1 drives straight off. Boxed in: the nurse and the post van. "
      + "Left on the quay: the doctor.",
  ]

  turn_to(tab, "Arnsay")
  for (crossing, gone) in [
    ("Arriving", "Magnus"),
    ("Leaving", "The nurse, The school bus, The post van, Magnus"),
  ] {
    tab.click(crossing)
    expect on_the_quay(tab) == "doctor" and faded(tab).join(", ") == gone
    expect tab.texts(css(".arrival > div")).last() == "Left at Arnsay The doctor."
  }

  expect note_beside(tab, "Magnus") == "Left at Kirkhaven."
  expect note_beside(tab, "The doctor") == "Needs 4.3 m. There's room in any lane."
  turn_to(tab, "Bruna")
  expect on_the_quay(tab) == "" and count_on_deck(tab) == 7
  expect faded(tab).last() == "The doctor" and note_beside(tab, "The doctor") == "Left at Arnsay."
}

test "the summary and an island's page say who joins there" {
  tab = open_with([doctor, joiner("the baker", :bruna)])
  key_in(tab, "The doctor", "1")
  key_in(tab, "The baker", "2")
  expect tab.texts(css(".run li"))[1].ends_with("Joining: the doctor.")
  expect tab.texts(css(".run li"))[2].ends_with("Joining: the baker.")
  turn_to(tab, "Arnsay")
  expect tab.texts(css(".arrival > div"))[2..] == [
    "Staying aboard The feed truck, Erlend's tractor, the birdwatchers, the oil tanker, "
      + "the minister, the vet and Mrs Flett.",
    "Joining here The doctor.",
    "Joining later The baker.",
    "Left at Kirkhaven Magnus.",
  ]
}

test "a run whose only booking joins at Bruna is empty until then" {
  tab = open_with([])
  click_each(tab, ["Start again", "Start a blank page", "Rub out"])
  book(tab, "the coal truck", fields: [
    ("Vehicle", "Truck"), ("Boards at", "Bruna"), ("Bound for", "Calfholm"),
  ])
  expect note_beside(tab, "The coal truck")
    == "Needs 8.0 m. There's room in the port or middle lane."
  tab.press("1")
  expect tab.texts(css(".run li")) == [
    "Kirkhaven 7.40 Nobody boards here.",
    "Arnsay 8.15 Nobody to land.",
    "Bruna 8.50 Nobody to land. Joining: the coal truck.",
    "Calfholm 9.35 1 drives straight off.",
  ]
  turn_to(tab, "Wave aboard")
  expect next_call(tab) == "The coal truck next, at Bruna, to the port lane."
  expect lengths_left(tab) == ["16.0 m", "28.0 m", "22.0 m"]
}
