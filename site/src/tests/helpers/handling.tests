// What the mate does to the book, as steps for the page tests.
import test_tabs { BrowserTab, css }
import ./reading { footprint, line_of }

pub fn click_each(tab: BrowserTab, buttons: [Str]) {
  for button in buttons { tab.click(button) }
}

pub fn turn_to(tab: BrowserTab, chapter: Str) { tab.click(css("[role=tab]", showing: chapter)) }

// Chooses a line and presses some keys, which are separated by spaces.
pub fn key_in(tab: BrowserTab, name: Str, keys: Str) {
  tab.click(line_of(name))
  for key in keys.split(' ') { tab.press(key) }
}

// Picks an item from a vehicle's menu.
pub fn pick(tab: BrowserTab, name: Str, item: Str) {
  tab.click(line_of(name))
  tab.click(css("[aria-selected=true] button[aria-label^=Options]"))
  tab.click(item)
}

// Picks up a line of the outline, and holds it over the top edge of another.
pub fn hold_above(tab: BrowserTab, moved: Str, target: Str) {
  tab.point_at(line_of(moved), 10.0, 8.0)
  tab.pointer_down()
  tab.point_at(line_of(target), 20.0, 0.0)
  tab.point_at(line_of(target), 20.0, -3.0)
}

pub fn drag_above(tab: BrowserTab, moved: Str, target: Str) {
  hold_above(tab, moved, target)
  tab.pointer_up()
}

// Picks a vehicle up from the drawing, and holds it at a point there.
pub fn hold(tab: BrowserTab, name: Str, x: F64, y: F64) {
  tab.point_at(footprint(name), 4.0, 8.0)
  tab.pointer_down()
  tab.point_at(css("#deck"), x + 5.0, y)
  tab.point_at(css("#deck"), x, y)
}
