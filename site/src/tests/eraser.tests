// The eraser's four choices, and what Undo makes of them.
import test_tabs { css, open_tab }
import ../rules/boat { Place }
import ../rules/helpers { car, plan_of }
import ./helpers/handling { book, click_each, key_in, start_again, turn_to, wave_on }
import ./helpers/opening { at_the_ramp, open_at }
import ./helpers/reading { lanes, lengths_left, next_call, notices, sample_lanes, ticked }

with test_tabs

test "clearing the deck keeps every booking, and is one step to undo" {
  tab = open_tab("/")
  start_again(tab, "Send everyone to the quay")
  expect lanes(tab) == ["", "", "", (sample_lanes[3..] + sample_lanes[..3]).join(", ")]
  expect lengths_left(tab) == ["24.0 m", "28.0 m", "22.0 m"]
  tab.click("Undo")
  expect lanes(tab) == sample_lanes
}

test "a blank page is only started once the mate agrees, and each tab says that it's empty" {
  tab = open_tab("/")
  start_again(tab, "Start a blank page")
  tab.click("Cancel")
  expect lanes(tab) == sample_lanes
  start_again(tab, "Start a blank page")
  tab.click("Rub out")
  expect tab.is_visible("Nobody is booked yet.") and tab.count(css(".stamp")) == 0
  turn_to(tab, "Wave aboard")
  expect tab.is_visible("Nobody has a place on deck yet.")
  turn_to(tab, "Bruna")
  expect tab.is_visible("Nobody aboard is for Bruna.")
}

test "bringing back the sample rubs out the ticks too" {
  tab = open_tab("/")
  key_in(tab, "The vet", "0")
  turn_to(tab, "Wave aboard")
  tab.click("Wave on")
  start_again(tab, "Bring back the sample load")
  tab.click("Rub out")
  expect lanes(tab) == sample_lanes and ticked(tab).is_empty()
}

test "a vehicle that was sent back to the quay with the rest has to be waved aboard again" {
  tab = at_the_ramp(waved: 1)
  start_again(tab, "Send everyone to the quay")
  key_in(tab, "The feed truck", "1")
  expect next_call(tab) == "The feed truck next, to the port lane."
}

test "undoing a cleared deck brings back the ticks too" {
  tab = at_the_ramp(waved: 2)
  start_again(tab, "Send everyone to the quay")
  tab.click("Undo")
  expect ticked(tab) == ["The feed truck", "The nurse"]
}

test "rubbing out the ticks keeps the plan, and is only offered while there are some" {
  set_time_limit(2m)
  tab = at_the_ramp(waved: 10)
  start_again(tab, "Rub out the ticks")
  expect lanes(tab) == sample_lanes and next_call(tab) == "The feed truck next, to the port lane."
  tab.click("Start again")
  expect tab.is_disabled("Rub out the ticks")
  tab.press("escape")
  tab.click("Undo")
  expect ticked(tab).size == 10 and next_call(tab) == "That's the last one. Raise the ramp."

  start_again(tab, "Send everyone to the quay")
  expect lanes(tab)[..3] == ["", "", ""]
  tab.click("Undo")
  expect lanes(tab) == sample_lanes and ticked(tab).size == 10
}

test "the eraser isn't undone while there are ticks that were given since" {
  set_time_limit(2m)
  tab = at_the_ramp(waved: 2)
  start_again(tab, "Rub out the ticks")
  wave_on(tab, 5)
  tab.click("Undo")
  expect notices(tab) == [
    "Not undone. You've waved the feed truck, the nurse, Erlend's tractor, the school bus and the "
      + "birdwatchers aboard. Take the ticks back with “Back one” first.",
  ]
  expect ticked(tab).size == 5
  for _ in 0..5 { tab.click("Back one") }
  tab.click("Undo")
  expect ticked(tab) == ["The feed truck", "The nurse"]
}

test "a tick on a blank page doesn't pass to a booking that Undo brings back" {
  tab = at_the_ramp()
  click_each(tab, ["Start again", "Start a blank page", "Rub out"])
  book(tab, "the baker")
  tab.press("1")
  click_each(tab, ["Wave on", "Undo"])
  expect ticked(tab) == ["The baker"]
  click_each(tab, ["Back one", "Undo", "Undo", "Undo"])
  expect next_call(tab) == "The feed truck next, to the port lane."
}

test "a tick on the sample load doesn't pass to a booking that Undo brings back" {
  tab = open_at(plan_of([(Place.aboard(:port), car("the baker"))]))
  turn_to(tab, "Wave aboard")
  click_each(tab, ["Start again", "Bring back the sample load", "Rub out", "Wave on", "Undo"])
  expect ticked(tab) == ["The feed truck"]
  click_each(tab, ["Back one", "Undo"])
  expect next_call(tab) == "The baker next, to the port lane."
}

test "each of the eraser's choices clears the ticks, Undo brings them back and Redo clears them" {
  set_time_limit(4m)
  tab = at_the_ramp(waved: 2)
  click_each(tab, [
    "Start again",
    each(
      "Send everyone to the quay",
      "Start a blank page",
      "Bring back the sample load",
      "Rub out the ticks",
    ),
  ])
  if tab.is_visible("Rub out") { tab.click("Rub out") }
  expect ticked(tab).is_empty()
  tab.click("Undo")
  expect ticked(tab) == ["The feed truck", "The nurse"]
  tab.click("Redo")
  expect ticked(tab).is_empty()
  click_each(tab, ["Undo", "Back one", "Redo"])
  expect notices(tab)
    == ["Not redone. “Back one” has changed the ticks since Undo brought them back."]
  expect ticked(tab) == ["The feed truck"] and tab.is_enabled("Redo")
}
