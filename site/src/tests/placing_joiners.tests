// Giving a lane to a vehicle that joins the boat at an island.
import test_tabs { open_tab }
import ./helpers/handling { amend, book, drag_above, key_in, turn_to }
import ./helpers/opening { doctor, open_with }
import ./helpers/reading { lanes, lengths_left, news, note_beside, notices, problem, sample_lanes }

with test_tabs

test "a move lands at the nearest position that keeps a lane in order of port" {
  tab = open_with([doctor])
  key_in(tab, "The doctor", "1")
  expect lanes(tab)[0] == "{sample_lanes[0]}, The doctor"
  key_in(tab, "The nurse", "0 1")
  expect lanes(tab)[0] == "The feed truck, Erlend's tractor, Flatbed trailer, The nurse, The doctor"
  expect news(tab) == "The nurse moved to the port lane, ahead of the doctor."
  drag_above(tab, "The doctor", "The school bus")
  expect lanes(tab)[1] == "{sample_lanes[1]}, The doctor"
  expect news(tab) == "The doctor moved to the middle lane, last in line."
  expect notices(tab).is_empty()
}

test "a move that the order of ports brings to nothing says why, and leaves nothing to undo" {
  (name, key, port) =
    each(("The doctor", "shift+up", "Arnsay"), ("Erlend's tractor", "shift+down", "Kirkhaven"))
  tab = open_with([doctor])
  key_in(tab, "The doctor", "1")
  key_in(tab, name, key)
  expect lanes(tab)[0] == "{sample_lanes[0]}, The doctor"
  expect notices(tab)
    == ["Not moved. {name} boards at {port}, and a lane is in order of boarding port."]
  tab.click("Undo")
  expect lanes(tab)[0] == sample_lanes[0]
}

test "a move or an amendment that overfills a crossing is refused, and the margin agrees" {
  set_time_limit(2m)
  tab = open_tab("/")
  book(tab, "Inga", fields: [
    ("Boards at", "Arnsay"), ("Bound for", "Calfholm"), ("Vehicle", "Pickup"),
    ("Length (m)", "5.2"), ("Towing", "Caravan"), ("Its length (m)", "5.7"),
  ])
  expect note_beside(tab, "Port lane") == "5.1 m too short for Inga from Arnsay to Bruna."
  key_in(tab, "Inga", "1 3 2")
  expect notices(tab).sorted() == [
    "Not moved. Inga, with the caravan, would overfill the port lane by 5.1 m from Arnsay to Bruna.",
    "Not moved. The side deck clears 2.1 m, too low for the caravan at 2.6 m.",
  ]
  expect lanes(tab)[1] == "{sample_lanes[1]}, Inga, Caravan"
  turn_to(tab, "Bruna")
  expect lengths_left(tab)[1] == "0.0 m"

  tab.reload()
  book(tab, "the truck", fields: [
    ("Boards at", "Bruna"), ("Bound for", "Calfholm"), ("Length (m)", "7.5"),
  ])
  tab.press("2")
  expect notices(tab)
    == ["Not moved. The truck would overfill the middle lane by 0.1 m from Bruna to Calfholm."]
  amend(tab, "The truck", [("Length (m)", "7.4")])
  key_in(tab, "The truck", "2")
  expect lanes(tab)[1] == "{sample_lanes[1]}, Inga, Caravan, The truck"

  amend(tab, "The school bus", [("Bound for", "Calfholm")])
  expect problem(tab)
    == "Not saved. The school bus would overfill the middle lane by 5.8 m from Arnsay to Bruna. "
      + "Move it to the quay first."
}
