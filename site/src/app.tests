import test_tabs { css, open_tab }
import ./rules/helpers { car, plan_of, port }
import ./tests/helpers/handling { amend, dismiss_notice, key_in, turn_to }
import ./tests/helpers/opening { open_at, open_on_a_phone }
import ./tests/helpers/reading {
  lanes, lengths_left, line_of, note_beside, notices, sample_lanes, slip_alert,
}

with test_tabs

test "the book opens at the sample load, with the length left in each lane" {
  tab = open_tab("/")
  expect lanes(tab) == sample_lanes
  expect lengths_left(tab) == ["1.9 m", "5.1 m", "5.3 m"]
  expect tab.texts(css(".waiting")) == ["1 waiting"]
}

test "a line gives its length and island, and its height if that's too much for the side deck" {
  entries = open_tab("/").texts(css(".entry"))
  expect entries[..3] == [
    "Port lane 1.9 m left of 24.0 m",
    "The feed truck 3.4 m tall 8.6 m 3 Calfholm",
    "The nurse 3.9 m 1 Arnsay",
  ]
  expect entries[16..] == ["Magnus 5.2 m 1 Arnsay", "Boat trailer 2.4 m tall 5.0 m"]
}

test "a vehicle that just clears the side deck isn't marked as tall" {
  tab = open_at(plan_of([(port, car("Ann", height: 2.1)), (port, car("Bo", height: 2.2))]))
  expect tab.texts(css(".line:has(.tall) .name")) == ["Bo"]
}

test "the margin says who is boxed in, and by whom" {
  tab = open_tab("/")
  expect tab.texts(css(".line:has(.note.trouble) .name"))
    == ["The nurse", "Erlend's tractor", "The oil tanker", "The post van", "Magnus"]
  expect note_beside(tab, "The nurse") == "Boxed in at Arnsay by the feed truck."
  expect note_beside(tab, "The oil tanker") == "Boxed in at Bruna by the birdwatchers."
  expect note_beside(tab, "The feed truck")
    == "Stays on to Calfholm, but ahead of the nurse and Erlend's tractor."
  expect note_beside(tab, "The minister") == ""
  expect note_beside(tab, "Magnus") == "Needs 10.2 m. No lane can take it as things stand."
}

test "of two visitors in a lane, the margin and the drawing only mark the one who is stuck" {
  tab = open_at(plan_of([
    (port, car("the visitor")),
    (port, car("Cal", island: :calfholm)),
    (port, car("the visitor")),
  ]))

  expect tab.texts(css(".vehicle .note"))
    == ["Stays on to Calfholm, but ahead of the visitor.", "Boxed in at Arnsay by Cal."]
  expect tab.count(css(".parked.stuck")) == 1
  expect tab.count(css(".parked[data-name=Cal] + .parked.stuck")) == 1
}

test "the book fits a phone, where a vehicle can be moved by taps" {
  tab = open_on_a_phone(360, 740)
  tab.tap(line_of("The nurse"))
  tab.tap("Options for the nurse")
  tab.tap("Move up")
  expect lanes(tab)[0].starts_with("The nurse, The feed truck")
  for chapter in ["Kirkhaven", "Wave aboard", "Calfholm"] {
    turn_to(tab, chapter)
    expect not tab.overflows_horizontally(css("html"))
  }
}

test "a long word in a name stays in the margin" {
  long = car("Llanfairpwllgwyngyllgogerychwyrndrobwll", island: :bruna)
  tab = open_at(plan_of([(port, long), (port, car("Bo"))]))
  expect not tab.overflows_horizontally(css(".note"))
}

test "no name is too long for any page of the book on a phone, or for a refusal" {
  set_time_limit(2m)
  name = "W".repeat(60)
  tab = open_at(plan_of([(port, car(name, island: :bruna, height: 3.0)), (port, car("Bo"))]))
  tab.resize(360, 740)
  for chapter in ["Wave aboard", "Arnsay", "Calfholm", "Kirkhaven"] {
    turn_to(tab, chapter)
    expect not tab.overflows_horizontally(css("html"))
  }

  key_in(tab, name, "3")
  expect notices(tab).size == 1 and not tab.overflows_horizontally(css("html, .toast"))
  dismiss_notice(tab)
  amend(tab, name, [("Length (m)", "25")])
  expect tab.is_visible(slip_alert) and not tab.overflows_horizontally(css(".slip"))
}

test "the page stands up to being used at random" {
  set_time_limit(3m)
  open_tab("/").run_random_steps(80)
}
