// The book as a whole. The other page tests are in the folder tests, by subject.
import test_tabs { css, open_tab }
import ./rules/helpers { car, plan_of, port }
import ./tests/helpers/handling { amend, dismiss_notice, key_in, turn_to }
import ./tests/helpers/opening { open_at, open_on_a_phone }
import ./tests/helpers/reading { lanes, lengths_left, line_of, notices, sample_lanes, slip_alert }

with test_tabs

test "the book opens at the sample load, with the length left in each lane" {
  tab = open_tab("/")
  expect lanes(tab) == sample_lanes
  expect lengths_left(tab) == ["1.9 m", "5.1 m", "5.3 m"]
  expect tab.texts(css(".waiting")) == ["1 waiting"]
}

test "a line gives its length and island, and its height if that's too much for the side deck" {
  entries = open_tab("/").texts(css(".entry"))
  expect entries[..3] == [
    "Port lane 1.9 m left of 24.0 m",
    "The feed truck 3.4 m tall 8.6 m 3 Calfholm",
    "The nurse 3.9 m 1 Arnsay",
  ]
  expect entries[16..] == ["Magnus 5.2 m 1 Arnsay", "Boat trailer 2.4 m tall 5.0 m"]
}

test "a vehicle that just clears the side deck isn't marked as tall" {
  tab = open_at(plan_of([(port, car("Ann", height: 2.1)), (port, car("Bo", height: 2.2))]))
  expect tab.texts(css(".line:has(.tall) .name")) == ["Bo"]
}

test "the book fits a phone, where a vehicle can be moved by taps" {
  tab = open_on_a_phone(360, 740)
  tab.tap(line_of("The nurse"))
  tab.tap("Options for the nurse")
  tab.tap("Move up")
  expect lanes(tab)[0].starts_with("The nurse, The feed truck")
  for chapter in ["Kirkhaven", "Wave aboard", "Calfholm"] {
    turn_to(tab, chapter)
    expect not tab.overflows_horizontally(css("html"))
  }
}

test "a long word in a name stays in the margin" {
  long = car("Llanfairpwllgwyngyllgogerychwyrndrobwll", island: :bruna)
  tab = open_at(plan_of([(port, long), (port, car("Bo"))]))
  expect not tab.overflows_horizontally(css(".note"))
}

test "no name is too long for any page of the book on a phone, or for a refusal" {
  set_time_limit(2m)
  name = "W".repeat(60)
  tab = open_at(plan_of([(port, car(name, island: :bruna, height: 3.0)), (port, car("Bo"))]))
  tab.resize(360, 740)
  for chapter in ["Wave aboard", "Arnsay", "Calfholm", "Kirkhaven"] {
    turn_to(tab, chapter)
    expect not tab.overflows_horizontally(css("html"))
  }

  key_in(tab, name, "3")
  expect notices(tab).size == 1 and not tab.overflows_horizontally(css("html, .toast"))
  dismiss_notice(tab)
  amend(tab, name, [("Length (m)", "25")])
  expect tab.is_visible(slip_alert) and not tab.overflows_horizontally(css(".slip"))
}

test "the page stands up to being used at random" {
  set_time_limit(3m)
  open_tab("/").run_random_steps(80)
}
