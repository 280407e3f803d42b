// Books that an older version of the page saved.
import json
import test_tabs { BrowserTab, css, open_blank_tab }
import ../rules/sample
import ./helpers/handling { turn_to }
import ./helpers/reading { faded, lanes, lengths_left, sample_lanes, ticked }

with test_tabs

// An older book, in which Ann and Cy were waved on before Bo was given a place. It showed Ann's
// tick alone.
fn with_an_older_book() -> BrowserTab {
  bookings = [(1, "Ann", "port"), (3, "Cy", "starboard"), (2, "Bo", "middle")].map(
    ((id, name, lane)) => {
      json.fill(
        `{"id":?,"vehicle":{"name":?,"kind":"car","island":"bruna","length":4.0,"height":1.5},"place":{"aboard":?}}`,
        id,
        name,
        lane,
      )
    }
  )

  tab = open_blank_tab()
  tab.store(:local, "plan", "\{\"bookings\":[{bookings.join(",")}],\"next_id\":4\}")
  tab.store(
    :local,
    "ticks",
    `[{"id":1,"place":{"aboard":"port"}},{"id":3,"place":{"aboard":"starboard"}}]`,
  )
  tab
}

fn ticked_on_opening(tab: BrowserTab) -> List<Text> {
  tab.visit("/")
  tab.click("Wave aboard")
  ticked(tab)
}

test "an older book opens with just the ticks that it showed, and they don't come back" {
  tab = with_an_older_book()
  for _ in 0..2 { expect ticked_on_opening(tab) == ["Ann"] }
  expect tab.is_disabled("Undo")
  tab.click("Back one")
  expect ticked_on_opening(tab).is_empty()
}

test "an older book keeps its ticks while nothing can be saved" {
  tab = with_an_older_book()
  tab.set_storage_full(true)
  expect ticked_on_opening(tab) == ["Ann"]
  tab.set_storage_full(false)
  expect ticked_on_opening(tab) == ["Ann"]
}

test "an older book's ticks go to the sample if it saved no plan, but not if its plan is lost" {
  tab = with_an_older_book()
  is_lost = each(true, false)
  tab.store(:local, "plan", if is_lost { "smudged" } else { none })
  expect ticked_on_opening(tab).join(", ") == if is_lost { "" } else { "The feed truck" }
}

test "a book from before there were joiners opens as it was, with everyone from Kirkhaven" {
  var plan = sample.awkward_load()
  for id in [1, 2] { plan.wave_on(id) }
  older = json.encode(plan).replace(`,"boards_at":"kirkhaven"`, "")
  expect not older.contains("boards_at")
  tab = open_blank_tab()
  tab.store(:local, "plan", older)
  tab.visit("/")
  turn_to(tab, "Wave aboard")
  expect lanes(tab) == sample_lanes and ticked(tab) == ["The feed truck", "The nurse"]

  turn_to(tab, "Bruna")
  expect tab.count(css(".parked")) == 7 and lengths_left(tab) == ["5.8 m", "10.9 m", "10.2 m"]
  expect faded(tab) == ["The nurse", "The school bus", "The post van", "Magnus"]
  tab.click("Leaving")
  expect tab.count(css(".parked")) == 4 and lengths_left(tab) == ["15.4 m", "18.3 m", "14.8 m"]
}
