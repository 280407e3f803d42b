// Dragging in the outline.
import test_tabs { css, open_tab, wait }
import ./helpers/handling { drag_above, hold_above, start_again }
import ./helpers/reading { lanes, lengths_left, line_of, news, note_beside, notices, sample_lanes }

with test_tabs

test "dragging the nurse ahead of the feed truck frees her" {
  tab = open_tab("/")
  drag_above(tab, "The nurse", "The feed truck")
  expect lanes(tab)[0] == "The nurse, The feed truck, Erlend's tractor, Flatbed trailer"
  expect note_beside(tab, "The nurse") == ""
  expect news(tab) == "The nurse moved to the port lane, ahead of the feed truck."
}

test "a vehicle and its trailer move together, whichever is dragged" {
  tab = open_tab("/")
  drag_above(tab, each("Mrs Flett", "Livestock trailer"), "Magnus")
  expect lanes(tab)[2..]
    == ["The vet, The post van", "Mrs Flett, Livestock trailer, Magnus, Boat trailer"]
  expect lengths_left(tab) == ["1.9 m", "5.1 m", "12.5 m"]
}

test "a move that doesn't fit is refused with the reason, and leaves the order as it was" {
  set_time_limit(2m)
  (moved, target, reason) = each(
    (
      "The vet",
      "The nurse",
      "The vet would overfill the port lane by 2.7 m from Kirkhaven to Arnsay.",
    ),
    (
      "Mrs Flett",
      "The minister",
      "Mrs Flett, with the livestock trailer, would overfill the middle lane by 2.1 m "
        + "from Kirkhaven to Arnsay.",
    ),
    (
      "The school bus",
      "The vet",
      "The side deck clears 2.1 m, too low for the school bus at 2.6 m.",
    ),
    ("Magnus", "The vet", "The side deck clears 2.1 m, too low for the boat trailer at 2.4 m."),
  )
  tab = open_tab("/")
  drag_above(tab, moved, target)
  expect notices(tab) == ["Not moved. {reason}"]
  expect lanes(tab) == sample_lanes
}

test "a lane stays where it is" {
  tab = open_tab("/")
  drag_above(tab, "Middle lane", "The nurse")
  expect notices(tab) == ["The lanes are painted on the deck. Only vehicles can be moved."]
  expect lanes(tab) == sample_lanes
}

test "Escape calls off a drag" {
  tab = open_tab("/")
  hold_above(tab, "The nurse", "The feed truck")
  tab.press("escape")
  tab.pointer_up()
  expect lanes(tab) == sample_lanes
}

test "a vehicle can be dropped on the heading of an empty lane" {
  tab = open_tab("/")
  start_again(tab, "Send everyone to the quay")
  tab.drag(line_of("Magnus"), line_of("Middle lane"))
  expect lanes(tab)[..3] == ["", "Magnus, Boat trailer", ""]
}

test "a vehicle that's dropped on a folded lane doesn't vanish into it" {
  tab = open_tab("/")
  tab.click(line_of("Middle lane"))
  tab.press("left")
  expect lanes(tab)[1] == ""
  tab.drag(line_of("The nurse"), line_of("Middle lane"))
  expect lanes(tab)[1] == "{sample_lanes[1]}, The nurse"
}

test "the keys carry on with the vehicle that was just dragged" {
  tab = open_tab("/")
  tab.click(line_of("The vet"))
  drag_above(tab, "The nurse", "The feed truck")
  tab.press("0")
  expect lanes(tab)[3] == "Magnus, Boat trailer, The nurse"
}

test "a short window scrolls when a vehicle is held at its edge" {
  tab = open_tab("/")
  tab.resize(390, 500)
  tab.point_at(line_of("The nurse"), 10.0, 8.0)
  tab.pointer_down()
  tab.point_at(css("main"), 100.0, 400.0)
  tab.point_at(css("main"), 100.0, 495.0)
  wait(2s)
  expect tab.bounding_box(css("main")).y < -200.0
}
