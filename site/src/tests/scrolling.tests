// Finding "Wave on" in a narrow window, where one page is above the other.
import test_tabs { BrowserTab, css }
import ./helpers/opening { open_on_a_phone }
import ./helpers/reading { line_of, next_call, tab_of }

with test_tabs

fn tap_tab(tab: BrowserTab, chapter: Str) { tab.tap(tab_of(chapter)) }

fn scroll_down(tab: BrowserTab, pixels: F64) { tab.scroll_by(css("nav"), 0.0, pixels) }

fn scrolled(tab: BrowserTab) -> F64 { -tab.bounding_box(css(".book")).y }

// Whether the next call and all of "Wave on" are between the tabs and the foot of the window.
fn shows_the_call(tab: BrowserTab, height: Int = 750) -> Bool {
  (tabs, call) = (tab.bounding_box(css("nav")), tab.bounding_box(css(".next")))
  button = tab.bounding_box("Wave on")
  [call, button].all(it => it.y >= tabs.y + tabs.height and it.y + it.height <= F64(height))
}

test "on a phone, Wave aboard comes into view, and ticking off doesn't scroll" {
  set_time_limit(2m)
  tab = open_on_a_phone(390, 750)
  tap_tab(tab, each("Kirkhaven", "Bruna"))
  scroll_down(tab, each(30.0, 500.0, 9000.0))
  expect scrolled(tab) >= 30.0
  tap_tab(tab, "Wave aboard")
  expect shows_the_call(tab) and next_call(tab) == "The feed truck next, to the port lane."

  before = scrolled(tab)
  for _ in 0..2 { tab.tap("Wave on") }
  expect scrolled(tab) == before and next_call(tab) == "Erlend's tractor next, to the port lane."
}

test "from any tab and any place in a narrow window, the call comes into view and stays there" {
  set_time_limit(4m)
  (width, height) = each((320, 220), (389, 220), (390, 750), (750, 390), (1056, 1100))
  tab = open_on_a_phone(width, height)
  if each(false, true) { tab.tap(line_of("Magnus")) }
  for from in ["Kirkhaven", "Wave aboard", "Arnsay", "Bruna", "Calfholm"] {
    tap_tab(tab, from)
    scroll_down(tab, F64(Random.below(3000)))
    tap_tab(tab, "Wave aboard")
    expect shows_the_call(tab, height: height)

    before = scrolled(tab)
    for _ in 0..2 { tab.tap("Wave on") }
    expect scrolled(tab) == before and shows_the_call(tab, height: height)
  }
}
