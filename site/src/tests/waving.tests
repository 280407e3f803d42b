// The boarding order, and its ticks.
import test_tabs { css, open_tab }
import ../rules/boat { Place }
import ../rules/helpers { car, plan_of }
import ./helpers/handling { book, click_each, key_in, pick, turn_to, wave_on }
import ./helpers/opening { at_the_ramp, open_at }
import ./helpers/reading { lanes, lengths_left, line_of, next_call, notices, ticked }

with test_tabs

test "the outline reads out as the order to wave people aboard" {
  tab = at_the_ramp()
  key_in(tab, "The nurse", "3")
  expect tab.texts(css(".roll :is(h3, h4, li)")) == [
    "At Kirkhaven",
    "Port lane",
    "The feed truck",
    "Erlend's tractor, with the flatbed trailer",
    "Middle lane",
    "The school bus",
    "The birdwatchers",
    "The oil tanker",
    "The minister",
    "Starboard lane",
    "The vet",
    "The post van",
    "Mrs Flett, with the livestock trailer",
    "The nurse",
  ]
  expect tab.attribute(css(".roll ol:last-of-type"), "start") == "7"
  expect tab.is_visible("Staying on the quay: Magnus.")
  tab.click("Copy")
  expect (tab.copied() else "").ends_with(
    "10. The nurse, for Arnsay.\nStaying on the quay: Magnus."
  )
}

test "waving fills the deck one vehicle at a time, up to the last" {
  tab = at_the_ramp()
  expect tab.count(css(".parked.expected")) == 10 and tab.is_disabled("Back one")
  wave_on(tab, 4)
  tab.click("Back one")
  expect next_call(tab) == "The school bus next, to the middle lane."
  expect tab.count(css(".parked.expected")) == 7
  wave_on(tab, 7)
  expect next_call(tab) == "That's the last one. Raise the ramp."
  expect tab.is_disabled("Wave on")
}

test "ticks outlast a reload, and a change behind those who are aboard" {
  tab = at_the_ramp(waved: 2)
  tab.reload()
  turn_to(tab, "Wave aboard")
  key_in(tab, "Erlend's tractor", "0")
  expect lanes(tab)[3] == "Magnus, Boat trailer, Erlend's tractor, Flatbed trailer"
  expect lengths_left(tab)[0] == "11.5 m"
  expect ticked(tab) == ["The feed truck", "The nurse"]
  expect next_call(tab) == "The school bus next, to the middle lane."
}

test "a vehicle that backed off to the quay is called again when it gets its place back" {
  tab = at_the_ramp(waved: 10)
  tab.click("Back one")
  key_in(tab, "Mrs Flett", "0 3")
  expect next_call(tab) == "Mrs Flett next, to the starboard lane."
}

type WayOff = keys | menu | drag | eraser | undo
type WayOn = keys | skipper | other_tab

test "however a vehicle goes to the quay and comes back, it has to be waved aboard again" {
  set_time_limit(4m)
  (way_off, way_on) = each(
    (WayOff.keys, WayOn.other_tab),
    (WayOff.menu, WayOn.skipper),
    (WayOff.drag, WayOn.keys),
    (WayOff.eraser, WayOn.skipper),
    (WayOff.undo, WayOn.keys),
  )
  tab = open_at(plan_of([(Place.quay, car("Ann"))]))
  turn_to(tab, "Wave aboard")
  key_in(tab, "Ann", "1")
  tab.click("Wave on")
  if way_off != :eraser { tab.click("Back one") }

  match way_off {
    :keys => key_in(tab, "Ann", "0")
    :menu => pick(tab, "Ann", "Send to the quay")
    :drag => tab.drag(line_of("Ann"), line_of("On the quay"))
    :eraser => click_each(tab, ["Start again", "Send everyone to the quay"])
    :undo => tab.click("Undo")
  }

  expect lanes(tab) == ["", "", "", "Ann"]
  turn_to(tab, "Kirkhaven")
  match way_on {
    :keys => key_in(tab, "Ann", "2 1")
    :skipper => tab.click("Ask the skipper")
    :other_tab => key_in(open_tab("/"), "Ann", "1")
  }

  turn_to(tab, "Wave aboard")
  expect next_call(tab) == "Ann next, to the port lane."
}

test "a latecomer costs nobody a tick, and Back one takes the ticks back as they were given" {
  set_time_limit(2m)
  tab = at_the_ramp(waved: 9)
  nine = ticked(tab)
  expect nine[7..] == ["The vet", "The post van"]
  book(tab, "the baker")
  tab.press("2")
  expect ticked(tab) == nine
  expect next_call(tab) == "The baker next, to the middle lane."
  tab.click("Wave on")
  expect next_call(tab) == "Mrs Flett next, to the starboard lane."

  tab.reload()
  click_each(tab, ["Wave aboard", "Back one"])
  expect ticked(tab) == nine
  tab.click("Back one")
  expect ticked(tab) == nine[..8]
  expect next_call(tab) == "The baker next, to the middle lane."
  expect tab.texts(css(".up-next")) == ["The baker"]
  expect tab.texts(css(".parked.expected text")).join(" ") == "post van Mrs Flett baker"
}

test "a new booking doesn't inherit the tick of one that was undone" {
  set_time_limit(2m)
  tab = at_the_ramp()
  book(tab, "the baker")
  tab.press("3")
  wave_on(tab, 11)
  tab.click("Undo")
  expect ticked(tab).last() == "The baker"
  click_each(tab, ["Back one", "Undo", "Undo"])
  book(tab, "the doctor")
  tab.press("3")
  expect next_call(tab) == "The doctor next, to the starboard lane."
}

test "the sample load doesn't inherit the ticks of a plan that can't be read" {
  tab = open_at(plan_of([(Place.aboard(:port), car("the baker"))]))
  turn_to(tab, "Wave aboard")
  tab.click("Wave on")
  tab.store(:local, "plan", "smudged")
  tab.reload()
  turn_to(tab, "Wave aboard")
  expect next_call(tab) == "The feed truck next, to the port lane."
}

test "a notice says that the order has been copied" {
  tab = at_the_ramp()
  tab.click("Copy")
  expect notices(tab) == ["The order has been copied."]
}
