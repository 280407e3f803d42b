// Generated mornings at the ramp, which are checked against a record of who really drove aboard.
import random
import test_tabs { BrowserTab }
import ../rules/boat { Lane, Place }
import ../rules/helpers { car, middle, plan_of, port, starboard }
import ./helpers/handling { click_each, key_in, pick }
import ./helpers/opening { at_the_ramp, open_at }
import ./helpers/reading { lanes, next_call, ticked }

table Driver | title: Str {
  ann        | "Ann"
  bo         | "Bo"
  cy         | "Cy"
  di         | "Di"
  ed         | "Ed"
}

table Key | chord: Str {
  port    | "1"
  middle  | "2"
  quay    | "0"
  forward | "shift+up"
  aft     | "shift+down"
}

type Act =
  | wave_on
  | back_one
  | press(Driver, Key)
  | strike_out(Driver)
  | skipper
  | undo
  | redo
  | reload
  | other_tab

// A morning takes seconds in a browser, so this draws a few, where a parameter would draw a
// hundred.
fn draw_acts(seed: u64) -> List<Act> {
  var dice = random.new(seed)
  List.filled_by(16, _ => {
    driver = Driver.all[dice.below(Driver.all.size)]
    press = Act.press(driver, Key.all[dice.below(Key.all.size)])
    others: List<Act> = [
      :back_one,
      :strike_out(driver),
      :skipper,
      :undo,
      :redo,
      :reload,
      :other_tab,
    ]
    choices = [press, press, press, Act.wave_on, Act.wave_on] + others
    choices[dice.below(choices.size)]
  })
}

// `aboard` has each name and its lane, in the order in which they were waved on.
fn expect_to_show(tab: BrowserTab, aboard: [(Text, Lane)]) {
  expect ticked(tab).sorted() == aboard.map(it => it.0).sorted()
  outline = lanes(tab)
  for at, lane in Lane.all {
    expect outline[at].starts_with(aboard.filter(it => it.1 == lane).map(it => it.0).join(", "))
  }
}

fn first_without_a_tick(tab: BrowserTab, aboard: [(Text, Lane)]) -> (Text, Lane)? {
  outline = lanes(tab)
  for at, lane in Lane.all {
    for name in outline[at].split_text(", ") {
      if name != "" and not aboard.any(it => it.0 == name) { return (Text(name), lane) }
    }
  }

  none
}

fn wave_on_the_next(tab: BrowserTab, edit aboard: List<(Text, Lane)>) {
  (name, lane) = first_without_a_tick(tab, aboard) else return
  expect next_call(tab) == "{name} next, to the {lane.name} lane."
  tab.click("Wave on")
  aboard.push((name, lane))
}

fn is_booked(tab: BrowserTab, driver: Driver) -> Bool {
  lanes(tab).any(it => it.contains(driver.title))
}

test "whatever is done in either tab, those aboard keep their ticks and places" with test_tabs {
  set_time_limit(5m)
  var tab = open_at(plan_of([
    (port, car("Ann", island: :calfholm)),
    (middle, car("Bo", island: :bruna)),
    (middle, car("Cy")),
    (starboard, car("Di")),
    (Place.quay, car("Ed")),
  ]))

  tab.click("Wave aboard")
  var other = at_the_ramp(), aboard = List<(Text, Lane)>()

  // Each morning begins with ticks in two lanes, since few would get that far by chance.
  for act in [Act.wave_on, Act.wave_on] + draw_acts(u64(each(0..8))) {
    match act {
      :wave_on => wave_on_the_next(tab, edit aboard)
      :back_one => if aboard.pop() is not none { tab.click("Back one") }
      :press(driver, key) => if is_booked(tab, driver) { key_in(tab, driver.title, key.chord) }
      :strike_out(driver) => if is_booked(tab, driver) { pick(tab, driver.title, "Strike out") }
      :skipper => if lanes(tab).join("") != "" {
        click_each(tab, ["Kirkhaven", "Ask the skipper", "Wave aboard"])
      }
      :undo => if tab.is_enabled("Undo") { tab.click("Undo") }
      :redo => if tab.is_enabled("Redo") { tab.click("Redo") }
      :reload => {
        tab.reload()
        tab.click("Wave aboard")
      }
      :other_tab => other = replace(edit tab, other)
    }

    expect_to_show(tab, aboard)
  }
}
