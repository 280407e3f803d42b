// Vehicles that join the boat at an island: their bookings, and their places in the lanes.
import test_tabs { css }
import ./reading { drag_above, key_in, lanes, notices, open_with, sample_lanes }
import ./rules/helpers { joiner }

with test_tabs

const doctor = joiner("the doctor", :arnsay)

test "a move lands at the nearest position that keeps a lane in order of port" {
  tab = open_with([doctor])
  key_in(tab, "The doctor", "1")
  expect lanes(tab)[0] == "{sample_lanes[0]}, The doctor"
  key_in(tab, "The nurse", "0 1")
  expect lanes(tab)[0] == "The feed truck, Erlend's tractor, Flatbed trailer, The nurse, The doctor"
  expect tab.texts(css(".news")) == ["The nurse moved to the port lane, ahead of the doctor."]
  drag_above(tab, "The doctor", "The school bus")
  expect lanes(tab)[1] == "{sample_lanes[1]}, The doctor"
  expect tab.texts(css(".news")) == ["The doctor moved to the middle lane, last in line."]
  expect notices(tab).is_empty()
}

test "a move that the order of ports brings to nothing says why, and leaves nothing to undo" {
  (name, key, port) =
    each(("The doctor", "shift+up", "Arnsay"), ("Erlend's tractor", "shift+down", "Kirkhaven"))
  tab = open_with([doctor])
  key_in(tab, "The doctor", "1")
  key_in(tab, name, key)
  expect lanes(tab)[0] == "{sample_lanes[0]}, The doctor"
  expect notices(tab)
    == ["Not moved. {name} boards at {port}, and a lane is in order of boarding port."]
  tab.click("Undo")
  expect lanes(tab)[0] == sample_lanes[0]
}
