// Waving joiners aboard, and what is refused once the boat has left a port.
import test_tabs { BrowserTab, css, open_tab }
import ../rules/helpers { car }
import ./helpers/handling { book, click_each, dismiss_notice, hold, key_in, swap, turn_to, wave_on }
import ./helpers/opening { doctor, open_with }
import ./helpers/reading { lanes, next_call, note_beside, notices, sample_lanes, ticked }

with test_tabs

// The doctor has a place in the port lane, and the baker is on the quay at Kirkhaven.
fn with_the_doctor() -> BrowserTab {
  tab = open_with([doctor, car("the baker", island: :calfholm, length: 4.3)])
  key_in(tab, "The doctor", "1")
  turn_to(tab, "Wave aboard")
  tab
}

test "a joiner is called after all from Kirkhaven, once the ramp has been raised" {
  set_time_limit(2m)
  tab = with_the_doctor()
  wave_on(tab, 3)
  expect next_call(tab) == "The school bus next, to the middle lane."
  expect tab.texts(css(".roll"))[1] == "At Arnsay Port lane The doctor"
  expect tab.attribute(css(".roll + .roll ol"), "start") == "11"
  button = tab.bounding_box("Wave on")
  wave_on(tab, 7)
  expect next_call(tab) == "Raise the ramp. The doctor is next, at Arnsay, to the port lane."
  expect tab.bounding_box("Wave on") == button
  tab.click("Copy")
  expect (tab.copied() else "").ends_with("At Arnsay:\nPort lane:\n11. The doctor, for Calfholm.")
  tab.set_printing(true)
  expect tab.texts(css(".roll h3")) == ["At Kirkhaven", "At Arnsay"]
  tab.set_printing(false)
  wave_on(tab, 1)
  expect next_call(tab) == "That's the last one. Raise the ramp."
}

test "once a joiner is aboard, nobody from Kirkhaven gets a lane until Back one" {
  set_time_limit(2m)
  tab = with_the_doctor()
  wave_on(tab, 11)
  tab.reload()
  key_in(tab, "The baker", "2")
  expect notices(tab) == [
    "Not moved. The boat has left Kirkhaven without the baker. "
      + "Take the later ports' ticks back with “Back one” first.",
  ]
  expect note_beside(tab, "The baker") == "The boat has left Kirkhaven."
  for lane in ["Port lane", "Middle lane", "Starboard lane"] {
    expect note_beside(tab, lane) == "Too late for the baker: the boat has left Kirkhaven."
  }

  dismiss_notice(tab)
  tab.click("Ask the skipper")
  expect notices(tab) == [
    "The skipper would leave it as it is. 4 are still boxed in. The boat has left without Magnus and the baker.",
  ]
  click_each(tab, ["Wave aboard", "Back one"])
  key_in(tab, "The baker", "2")
  expect next_call(tab) == "The baker next, to the middle lane."
}

test "Undo gives no lane to one who was left at Kirkhaven, and the step waits" {
  set_time_limit(2m)
  tab = with_the_doctor()
  key_in(tab, "The minister", "0")
  wave_on(tab, 10)
  tab.click("Undo")
  expect notices(tab) == [
    "Not undone. The boat has left Kirkhaven without the minister. "
      + "Take the later ports' ticks back with “Back one” first.",
  ]
  expect ticked(tab).size == 10
  click_each(tab, ["Back one", "Undo"])
  expect lanes(tab)[1] == sample_lanes[1]
  expect next_call(tab) == "The minister next, to the middle lane."
}

test "a tab that hasn't heard of a joiner's tick gives no lane at Kirkhaven" {
  tab = with_the_doctor()
  saved = tab.stored(:local, "plan") else panic("the doctor's move was saved")
  ticks = `"ticks":[1,2,3,4,5,6,7,8,9,10,12]`
  tab.store(:local, "plan", saved.replace(`"ticks":[]`, ticks), is_heard: false)
  key_in(tab, "The baker", "2")
  expect notices(tab)[0].starts_with("Not moved. The boat has left Kirkhaven")
  expect lanes(open_tab("/"))[1] == sample_lanes[1]
}

const without_magnus = "The boat has left Kirkhaven without Magnus. Take the later ports' ticks back with “Back one” first."

// The doctor is booked from Arnsay on the slip, and sent to the port lane.
fn add_the_doctor() -> BrowserTab {
  tab = open_tab("/")
  book(tab, "the doctor", fields: [("Boards at", "Arnsay"), ("Bound for", "Calfholm")])
  tab.press("1")
  tab
}

test "no swap gives a lane to one who was left at Kirkhaven, from either menu" {
  set_time_limit(2m)
  tab = add_the_doctor()
  book(tab, "the teacher", fields: [("Boards at", "Arnsay"), ("Bound for", "Bruna")])
  tab.press("2")
  turn_to(tab, "Wave aboard")
  wave_on(tab, 11)
  expect next_call(tab) == "The teacher next, at Arnsay, to the middle lane."

  before = lanes(tab)
  for (name, other) in [
    ("The teacher", "Magnus"), ("Magnus", "The teacher"), ("The doctor", "Magnus"),
  ] {
    swap(tab, name, other)
    expect notices(tab) == ["Not swapped. {without_magnus}"] and lanes(tab) == before
    dismiss_notice(tab)
  }
}

test "on the drawing, one who was left at Kirkhaven is too late before he's too tall" {
  set_time_limit(2m)
  tab = add_the_doctor()
  tab.set_reduced_motion(true)
  turn_to(tab, "Wave aboard")
  wave_on(tab, 11)
  turn_to(tab, "Kirkhaven")
  hold(tab, "Magnus", 123.0, 280.0)
  expect tab.texts(css(".refusal")) == ["Boat has left"]
  tab.pointer_up()
  expect notices(tab) == ["Not moved. {without_magnus}"]
}

test "Redo gives no lane to one who was left at Kirkhaven, and the step waits" {
  set_time_limit(2m)
  tab = add_the_doctor()
  book(tab, "the baker", fields: [("Boards at", "Kirkhaven"), ("Bound for", "Calfholm")])
  tab.press("2")
  click_each(tab, ["Undo", "Wave aboard"])
  wave_on(tab, 11)
  tab.click("Redo")
  expect notices(tab) == [
    "Not redone. The boat has left Kirkhaven without the baker. "
      + "Take the later ports' ticks back with “Back one” first.",
  ]
  click_each(tab, ["Back one", "Redo"])
  expect lanes(tab)[1] == "{sample_lanes[1]}, The baker"
  expect next_call(tab) == "The baker next, to the middle lane."
}
