// Helpers with which the page tests read and handle the book.
import json
import test_tabs { BrowserTab, css, open_blank_tab, open_tab }
import ./rules/plans { Plan }
import ./rules/sample
import ./rules/vehicles { Vehicle }

// Opens the book as if this plan had been saved in it.
pub fn open_at(plan: Plan) -> BrowserTab {
  tab = open_blank_tab()
  tab.store(:local, "plan", json.encode(plan))
  tab.visit("/")
  tab
}

// Opens the book at the sample load, with these vehicles booked as well.
pub fn open_with(vehicles: [Vehicle]) -> BrowserTab {
  var plan = sample.awkward_load()
  for vehicle in vehicles { _ = plan.book(vehicle) }
  open_at(plan)
}

// The outline's names, with one text for each lane and one for the quay.
pub fn lanes(tab: BrowserTab) -> List<Text> {
  headings = tab.texts(css(".heading .name"))
  var groups = List<List<Text>>()
  for name in tab.texts(css(".line .name")) {
    if headings.has(name) { groups.push([]) } else { groups[groups.size - 1].push(name) }
  }

  groups.map(names => names.join(", "))
}

pub const sample_lanes: List<Text> = [
  "The feed truck, The nurse, Erlend's tractor, Flatbed trailer",
  "The school bus, The birdwatchers, The oil tanker, The minister",
  "The vet, The post van, Mrs Flett, Livestock trailer",
  "Magnus, Boat trailer",
]

pub fn lengths_left(tab: BrowserTab) -> List<Text> { tab.texts(css(".length-left b")) }

// The note in the margin beside a vehicle or a lane, or "" if there's none.
pub fn note_beside(tab: BrowserTab, name: Str) -> Text {
  at = tab.texts(css(".line:has(.note) .name")).find(name) else return ""
  tab.texts(css(".line .note"))[at]
}

// What the notices say, without their buttons.
pub fn notices(tab: BrowserTab) -> List<Text> {
  tab.texts(css(".toast")).map(text => text.replace(" ×", ""))
}

pub fn line_of(name: Str) -> Text { css(".line .name", text: name) }

// Picks up a line of the outline, and holds it over the top edge of another.
pub fn hold_above(tab: BrowserTab, moved: Str, target: Str) {
  tab.point_at(line_of(moved), 10.0, 8.0)
  tab.pointer_down()
  tab.point_at(line_of(target), 20.0, 0.0)
  tab.point_at(line_of(target), 20.0, -3.0)
}

pub fn drag_above(tab: BrowserTab, moved: Str, target: Str) {
  hold_above(tab, moved, target)
  tab.pointer_up()
}

pub fn footprint(name: Str) -> Text { css(".parked[data-name=\"{name}\"] .footprint") }

// Picks a vehicle up from the drawing, and holds it at a point there.
pub fn hold(tab: BrowserTab, name: Str, x: F64, y: F64) {
  tab.point_at(footprint(name), 4.0, 8.0)
  tab.pointer_down()
  tab.point_at(css("#deck"), x + 5.0, y)
  tab.point_at(css("#deck"), x, y)
}

// Chooses a line and presses some keys, which are separated by spaces.
pub fn key_in(tab: BrowserTab, name: Str, keys: Str) {
  tab.click(line_of(name))
  for key in keys.split(' ') { tab.press(key) }
}

pub fn turn_to(tab: BrowserTab, chapter: Str) { tab.click(css("[role=tab]", showing: chapter)) }

// Picks an item from a vehicle's menu.
pub fn pick(tab: BrowserTab, name: Str, item: Str) {
  tab.click(line_of(name))
  tab.click(css("[aria-selected=true] button[aria-label^=Options]"))
  tab.click(item)
}

pub fn click_each(tab: BrowserTab, buttons: [Str]) {
  for button in buttons { tab.click(button) }
}

// Opens the book at Wave aboard, and waves on that many.
pub fn at_the_ramp(waved: Int = 0) -> BrowserTab {
  tab = open_tab("/")
  turn_to(tab, "Wave aboard")
  for _ in 0..waved { tab.click("Wave on") }
  tab
}

// Those who are crossed off in the boarding order.
pub fn ticked(tab: BrowserTab) -> List<Text> { tab.texts(css(".waved")) }

pub fn next_call(tab: BrowserTab) -> Text { tab.texts(css(".next")).join("") }
