import json
import test_tabs { BrowserTab, open_blank_tab, open_tab }
import ./helpers/handling { click_each, key_in }
import ./helpers/opening { at_the_ramp }
import ./helpers/reading { lanes, notices, sample_lanes, ticked }

with test_tabs

test "the plan is still there after a reload" {
  tab = open_tab("/")
  key_in(tab, "The nurse", "0")
  tab.reload()
  expect lanes(tab)[3] == "Magnus, Boat trailer, The nurse"
}

test "moves are undone and redone one at a time" {
  tab = open_tab("/")
  key_in(tab, "The nurse", "0 shift+up")
  tab.press("ctrl+z")
  expect lanes(tab)[3] == "Magnus, Boat trailer, The nurse"
  tab.click("Undo")
  expect lanes(tab) == sample_lanes and tab.is_disabled("Undo")
  tab.click("Redo")
  tab.press("ctrl+shift+z")
  expect lanes(tab)[3] == "The nurse, Magnus, Boat trailer" and tab.is_disabled("Redo")
}

test "a move that's refused, or that goes nowhere, leaves nothing to undo" {
  tab = open_tab("/")
  key_in(tab, "The feed truck", "3 shift+up")
  expect notices(tab).size == 1 and tab.is_disabled("Undo")
}

test "two tabs write in the same book, and neither undoes the other's work" {
  (first, second) = (open_tab("/"), open_tab("/"))
  key_in(first, "The nurse", "0")
  key_in(second, "The vet", "0")
  expect lanes(first)[3] == "Magnus, Boat trailer, The nurse, The vet"
  expect first.is_disabled("Undo") and second.is_enabled("Undo")
}

test "a saved plan that can't be read gives way to the sample, and the mate is told" {
  tab = open_blank_tab()
  tab.store(:local, "plan", "smudged")
  tab.visit("/")
  expect lanes(tab) == sample_lanes
  expect notices(tab) == ["The saved plan couldn't be read, so this is the sample load."]
}

test "an open tab that can't read the saved plan keeps its last, and saves that at its next change" {
  tab = open_tab("/")
  key_in(tab, "The nurse", "0")
  tab.store(:local, "plan", "smudged")
  expect lanes(tab)[3] == "Magnus, Boat trailer, The nurse"
  expect notices(tab) == ["The saved plan couldn't be read, so this is the sample load."]
  key_in(tab, "The vet", "0")
  tab.reload()
  expect lanes(tab)[3] == "Magnus, Boat trailer, The nurse, The vet"
}

test "another tab's tick holds up an Undo here, and doesn't cost the step" {
  (first, second) = (open_tab("/"), at_the_ramp())
  key_in(first, "The nurse", "shift+up")
  second.click("Wave on")
  first.click("Undo")
  expect notices(first)
    == ["Not undone. You've waved the nurse aboard. Take the tick back with “Back one” first."]
  second.click("Back one")
  first.click("Undo")
  expect lanes(second) == sample_lanes
}

// Has a tab miss what another has just saved, as when the two act at the same moment.
fn miss_the_save(tab: BrowserTab, act: fn(BrowserTab)) {
  other = open_tab("/", browser: "other")
  act(other)
  tab.store(:local, "plan", other.stored(:local, "plan"), is_heard: false)
}

test "a tab that hasn't heard of a tick neither moves its vehicle nor ticks the next" {
  tab = at_the_ramp()
  miss_the_save(tab, other => click_each(other, ["Wave aboard", "Wave on"]))
  if each(true, false) { tab.click("Wave on") } else { key_in(tab, "The feed truck", "0") }
  tab.reload()
  tab.click("Wave aboard")
  expect ticked(tab) == ["The feed truck"] and lanes(tab) == sample_lanes
}

test "a tab that only learns of another's move as it writes can't undo that move" {
  tab = at_the_ramp()
  key_in(tab, "The vet", "0")
  miss_the_save(tab, other => key_in(other, "The minister", "0"))
  if each(true, false) { tab.click("Wave on") } else { key_in(tab, "The nurse", "0") }
  for _ in 0..2 { tab.press("ctrl+z") }
  expect lanes(tab)[3] == "Magnus, Boat trailer, The minister"
}

// An older book, in which Ann and Cy were waved on before Bo was given a place. It showed Ann's
// tick alone.
fn with_an_older_book() -> BrowserTab {
  bookings = [(1, "Ann", "port"), (3, "Cy", "starboard"), (2, "Bo", "middle")].map(
    ((id, name, lane)) => {
      json.fill(
        `{"id":?,"vehicle":{"name":?,"kind":"car","island":"bruna","length":4.0,"height":1.5},"place":{"aboard":?}}`,
        id,
        name,
        lane,
      )
    }
  )

  tab = open_blank_tab()
  tab.store(:local, "plan", "\{\"bookings\":[{bookings.join(",")}],\"next_id\":4\}")
  tab.store(
    :local,
    "ticks",
    `[{"id":1,"place":{"aboard":"port"}},{"id":3,"place":{"aboard":"starboard"}}]`,
  )
  tab
}

fn ticked_on_opening(tab: BrowserTab) -> List<Text> {
  tab.visit("/")
  tab.click("Wave aboard")
  ticked(tab)
}

test "an older book opens with just the ticks that it showed, and they don't come back" {
  tab = with_an_older_book()
  for _ in 0..2 { expect ticked_on_opening(tab) == ["Ann"] }
  expect tab.is_disabled("Undo")
  tab.click("Back one")
  expect ticked_on_opening(tab).is_empty()
}

test "an older book keeps its ticks while nothing can be saved" {
  tab = with_an_older_book()
  tab.set_storage_full(true)
  expect ticked_on_opening(tab) == ["Ann"]
  tab.set_storage_full(false)
  expect ticked_on_opening(tab) == ["Ann"]
}

test "an older book's ticks go to the sample if it saved no plan, but not if its plan is lost" {
  tab = with_an_older_book()
  is_lost = each(true, false)
  tab.store(:local, "plan", if is_lost { "smudged" } else { none })
  expect ticked_on_opening(tab).join(", ") == if is_lost { "" } else { "The feed truck" }
}
