import test_tabs { BrowserTab, css }
import ./reading {
  at_the_ramp, click_each, drag_above, hold, key_in, lanes, lengths_left, next_call, notices, pick,
  sample_lanes, ticked,
}

with test_tabs

test "the skipper works around those who are aboard, and the nurse stays boxed in" {
  tab = at_the_ramp(waved: 2)
  click_each(tab, ["Kirkhaven", "Ask the skipper", "Wave aboard"])
  expect lanes(tab) == [
    "The feed truck, The nurse, The birdwatchers",
    "The school bus, Erlend's tractor, Flatbed trailer, The oil tanker, The minister",
    "The post van, The vet, Mrs Flett, Livestock trailer",
    "Magnus, Boat trailer",
  ]
  expect lengths_left(tab) == ["5.5 m", "1.5 m", "5.3 m"]
  expect tab.texts(css(".stamp")) == ["1 boxed in on the run"]
  expect ticked(tab) == ["The feed truck", "The nurse"]
  expect next_call(tab) == "The birdwatchers next, to the port lane."
}

// Expects one notice, which puts a refusal down to this waved vehicle, and dismisses it.
fn expect_refusal_for(tab: BrowserTab, name: Str) {
  expect notices(tab).size == 1
  expect notices(tab)[0].contains("You've waved {name} aboard.")
  expect notices(tab)[0].contains("Back one")
  tab.click(css(".toast button"))
}

type Gesture = digit | arrow | menu | outline_drag | drawing_drag

test "no gesture moves a waved vehicle, or strikes it out" {
  set_time_limit(3m)
  tab = at_the_ramp(waved: 2)
  for gesture in Gesture.all {
    match gesture {
      :digit => key_in(tab, "The nurse", "3")
      :arrow => key_in(tab, "The nurse", "shift+up")
      :menu => pick(tab, "The nurse", "Move down")
      :outline_drag => drag_above(tab, "The nurse", "Magnus")
      :drawing_drag => {
        hold(tab, "the nurse", 123.0, 280.0)
        tab.pointer_up()
      }
    }

    expect lanes(tab) == sample_lanes
    expect_refusal_for(tab, "the nurse")
  }

  key_in(tab, "The nurse", "0")
  expect_refusal_for(tab, "the nurse")
  pick(tab, "The nurse", "Strike out")
  expect_refusal_for(tab, "the nurse")
  expect lanes(tab) == sample_lanes and tab.is_disabled("Undo")
  expect ticked(tab) == ["The feed truck", "The nurse"]
}

test "no gesture puts another ahead of a waved vehicle" {
  set_time_limit(3m)
  tab = at_the_ramp(waved: 2)
  for gesture in Gesture.all {
    match gesture {
      :digit => continue  // It only ever asks for the stern.
      :arrow => key_in(tab, "Erlend's tractor", "shift+up")
      :menu => pick(tab, "Erlend's tractor", "Move up")
      :outline_drag => drag_above(tab, "Flatbed trailer", "The nurse")
      :drawing_drag => {
        hold(tab, "Erlend's tractor", 47.0, 150.0)
        tab.pointer_up()
      }
    }

    expect lanes(tab) == sample_lanes
    expect_refusal_for(tab, "the nurse")
  }

  expect ticked(tab) == ["The feed truck", "The nurse"] and tab.is_disabled("Undo")
}

test "Undo and Redo don't move a waved vehicle, and the step waits" {
  set_time_limit(2m)
  tab = at_the_ramp()
  key_in(tab, "The nurse", "shift+up")
  click_each(tab, ["Wave on", "Undo"])
  expect lanes(tab)[0].starts_with("The nurse, The feed truck") and ticked(tab) == ["The nurse"]
  expect_refusal_for(tab, "the nurse")
  click_each(tab, ["Back one", "Undo"])
  expect lanes(tab) == sample_lanes

  click_each(tab, ["Wave on", "Redo"])
  expect lanes(tab) == sample_lanes and ticked(tab) == ["The feed truck"]
  expect_refusal_for(tab, "the feed truck")
  click_each(tab, ["Back one", "Redo"])
  expect lanes(tab)[0].starts_with("The nurse, The feed truck")
}
