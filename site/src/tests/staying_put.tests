// A vehicle that has been waved aboard stays where it stands.
import test_tabs { BrowserTab, css, open_tab }
import ./helpers/handling {
  amend, click_each, dismiss_notice, drag_above, hold, key_in, pick, turn_to,
}
import ./helpers/opening { at_the_ramp }
import ./helpers/reading {
  lanes, lengths_left, line_of, note_beside, notices, problem, sample_lanes, ticked,
}

with test_tabs

// Expects one notice, which puts a refusal down to this waved vehicle, and dismisses it.
fn expect_refusal_for(tab: BrowserTab, name: Str) {
  expect notices(tab).size == 1
  expect notices(tab)[0].contains("You've waved {name} aboard.")
  expect notices(tab)[0].contains("Back one")
  dismiss_notice(tab)
}

type Gesture = digit | arrow | menu | outline_drag | drawing_drag

test "no gesture moves a waved vehicle, or strikes it out" {
  set_time_limit(3m)
  tab = at_the_ramp(waved: 2)
  for gesture in Gesture.all {
    match gesture {
      :digit => key_in(tab, "The nurse", "3")
      :arrow => key_in(tab, "The nurse", "shift+up")
      :menu => pick(tab, "The nurse", "Move down")
      :outline_drag => drag_above(tab, "The nurse", "Magnus")
      :drawing_drag => {
        hold(tab, "the nurse", 123.0, 280.0)
        expect tab.texts(css(".refusal")) == ["Waved aboard"]
        tab.pointer_up()
      }
    }

    expect lanes(tab) == sample_lanes
    expect_refusal_for(tab, "the nurse")
  }

  key_in(tab, "The nurse", "0")
  expect_refusal_for(tab, "the nurse")
  pick(tab, "The nurse", "Strike out")
  expect_refusal_for(tab, "the nurse")
  expect lanes(tab) == sample_lanes and tab.is_disabled("Undo")
  expect ticked(tab) == ["The feed truck", "The nurse"]
}

test "no gesture puts another ahead of a waved vehicle" {
  set_time_limit(3m)
  tab = at_the_ramp(waved: 2)
  for gesture in Gesture.all {
    match gesture {
      :digit => continue  // It only ever asks for the stern.
      :arrow => key_in(tab, "Erlend's tractor", "shift+up")
      :menu => pick(tab, "Erlend's tractor", "Move up")
      :outline_drag => drag_above(tab, "Flatbed trailer", "The nurse")
      :drawing_drag => {
        hold(tab, "Erlend's tractor", 47.0, 150.0)
        expect tab.texts(css(".refusal")) == ["Place taken"]
        tab.pointer_up()
      }
    }

    expect lanes(tab) == sample_lanes
    expect_refusal_for(tab, "the nurse")
  }

  expect ticked(tab) == ["The feed truck", "The nurse"] and tab.is_disabled("Undo")
}

test "Undo and Redo don't move a waved vehicle, and the step waits" {
  set_time_limit(2m)
  tab = at_the_ramp()
  key_in(tab, "The nurse", "shift+up")
  click_each(tab, ["Wave on", "Undo"])
  expect lanes(tab)[0].starts_with("The nurse, The feed truck") and ticked(tab) == ["The nurse"]
  expect_refusal_for(tab, "the nurse")
  click_each(tab, ["Back one", "Undo"])
  expect lanes(tab) == sample_lanes

  click_each(tab, ["Wave on", "Redo"])
  expect lanes(tab) == sample_lanes and ticked(tab) == ["The feed truck"]
  expect_refusal_for(tab, "the feed truck")
  click_each(tab, ["Back one", "Redo"])
  expect lanes(tab)[0].starts_with("The nurse, The feed truck")
}

const ticked_lines = ".line:has(.tick) .name"

test "a waved vehicle's line has a tick until the boat sails, and no lane offers it room" {
  tab = at_the_ramp(waved: 2)
  for chapter in ["Wave aboard", "Kirkhaven"] {
    turn_to(tab, chapter)
    expect tab.texts(css(ticked_lines)) == ["The feed truck", "The nurse"]
  }

  tab.click(line_of("The nurse"))
  expect tab.name_of(css("[role=treeitem][aria-selected=true]"))
    .starts_with("The nurse waved aboard")
  for lane in ["Middle lane", "Starboard lane"] {
    expect note_beside(tab, lane) == "Too late for the nurse, already aboard."
  }

  tab.resize(360, 740)
  expect tab.is_visible(css(".tick svg")) and not tab.overflows_horizontally(css("html"))
  turn_to(tab, "Arnsay")
  expect tab.count(css(".tick")) == 0
}

test "a waved vehicle can be amended where it stands, and is still fixed in another tab" {
  set_time_limit(2m)
  tab = at_the_ramp(waved: 2)
  amend(tab, "The nurse", [("Length (m)", "5.9")])
  expect problem(tab)
    == "Not saved. The nurse would overfill the port lane by 0.1 m from Kirkhaven to Arnsay. "
      + "Move it to the quay first. It can go once “Back one” has taken its tick."
  tab.type("Length (m)", "5.8")
  tab.click("Save")
  expect lengths_left(tab)[0] == "0.0 m" and ticked(tab) == ["The feed truck", "The nurse"]

  second = open_tab("/")
  expect second.texts(css(ticked_lines)) == ["The feed truck", "The nurse"]
  key_in(second, "The nurse", "0")
  expect_refusal_for(second, "the nurse")
  expect lanes(second) == sample_lanes
}

test "the notice says why a waved vehicle isn't struck out" {
  tab = at_the_ramp(waved: 1)
  pick(tab, "The feed truck", "Strike out")
  expect notices(tab) == [
    "Not struck out. You've waved the feed truck aboard. Take the tick back with “Back one” first.",
  ]
}
