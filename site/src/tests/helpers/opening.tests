// The ways in which a page test opens the book.
import json
import test_tabs { BrowserTab, open_blank_tab, open_tab }
import ../../rules/helpers { joiner }
import ../../rules/plans { Plan }
import ../../rules/sample
import ../../rules/vehicles { Vehicle }
import ./handling { turn_to, wave_on }

// Opens the book as if this plan had been saved in it.
pub fn open_at(plan: Plan) -> BrowserTab {
  tab = open_blank_tab()
  tab.store(:local, "plan", json.encode(plan))
  tab.visit("/")
  tab
}

// Opens the book at the sample load, with these vehicles booked as well.
pub fn open_with(vehicles: [Vehicle]) -> BrowserTab {
  var plan = sample.awkward_load()
  for vehicle in vehicles { _ = plan.book(vehicle) }
  open_at(plan)
}

// Opens the book at Wave aboard, and waves on that many.
pub fn at_the_ramp(waved: Int = 0) -> BrowserTab {
  tab = open_tab("/")
  turn_to(tab, "Wave aboard")
  wave_on(tab, waved)
  tab
}

pub fn open_on_a_phone(width: Int, height: Int) -> BrowserTab {
  tab = open_blank_tab()
  tab.add_touch_screen()
  tab.resize(width, height)
  tab.visit("/")
  tab
}

pub const doctor = joiner("the doctor", :arnsay)
