// What the mate does to the book, as steps for the page tests.
import test_tabs { BrowserTab, css }
import ./reading { footprint, line_of, swap_choice, tab_of }

pub fn click_each(tab: BrowserTab, buttons: [Str]) {
  for button in buttons { tab.click(button) }
}

pub fn turn_to(tab: BrowserTab, chapter: Str) { tab.click(tab_of(chapter)) }

// The keys are separated by spaces.
pub fn press_each(tab: BrowserTab, keys: Str) {
  for key in keys.split(' ') { tab.press(key) }
}

// Chooses a line and presses some keys.
pub fn key_in(tab: BrowserTab, name: Str, keys: Str) {
  tab.click(line_of(name))
  press_each(tab, keys)
}

// Picks an item from a vehicle's menu.
pub fn pick(tab: BrowserTab, name: Str, item: Str) {
  tab.click(line_of(name))
  tab.click(css("[aria-selected=true] button[aria-label^=Options]"))
  tab.click(item)
}

// Picks up a line of the outline, and holds it over the top edge of another.
pub fn hold_above(tab: BrowserTab, moved: Str, target: Str) {
  tab.point_at(line_of(moved), 10.0, 8.0)
  tab.pointer_down()
  tab.point_at(line_of(target), 20.0, 0.0)
  tab.point_at(line_of(target), 20.0, -3.0)
}

pub fn drag_above(tab: BrowserTab, moved: Str, target: Str) {
  hold_above(tab, moved, target)
  tab.pointer_up()
}

// Picks a vehicle up from the drawing, and holds it at a point there.
pub fn hold(tab: BrowserTab, name: Str, x: F64, y: F64) {
  tab.point_at(footprint(name), 4.0, 8.0)
  tab.pointer_down()
  tab.point_at(css("#deck"), x + 5.0, y)
  tab.point_at(css("#deck"), x, y)
}

pub fn swap(tab: BrowserTab, name: Str, other: Str) {
  pick(tab, name, "Swap with…")
  tab.click(swap_choice(other))
}

// Each of the fields is a label on the slip, and what to type there.
fn fill_in(tab: BrowserTab, fields: [(Str, Str)]) {
  for (label, text) in fields { tab.type(label, text) }
}

// The vehicle is a car from Kirkhaven to Arnsay, unless the fields say otherwise. If the slip takes
// it, it's on the quay and has the keys.
pub fn book(tab: BrowserTab, name: Str, fields: [(Str, Str)] = []) {
  tab.click("Book a vehicle")
  tab.type("Who", name)
  fill_in(tab, fields)
  tab.click("Add to the quay")
}

pub fn amend(tab: BrowserTab, name: Str, fields: [(Str, Str)]) {
  pick(tab, name, "Amend…")
  fill_in(tab, fields)
  tab.click("Save")
}

pub fn wave_on(tab: BrowserTab, count: Int) {
  for _ in 0..count { tab.click("Wave on") }
}

// Picks one of the eraser's choices, and leaves any question unanswered.
pub fn start_again(tab: BrowserTab, how: Str) { click_each(tab, ["Start again", how]) }

pub fn dismiss_notice(tab: BrowserTab) { tab.click(css(".toast button")) }
