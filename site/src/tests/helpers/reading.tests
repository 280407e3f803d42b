// Where the page tests find things in the book, and how they read what it shows.
import test_tabs { BrowserTab, css }

pub fn line_of(name: Str) -> Text { css(".line .name", text: name) }

pub fn footprint(name: Str) -> Text { css(".parked[data-name=\"{name}\"] .footprint") }

pub fn tab_of(chapter: Str) -> Text { css("[role=tab]", showing: chapter) }

// A vehicle in the list under "Swap with…".
pub fn swap_choice(name: Str) -> Text { css("[role=menuitem] .name", text: name) }

pub const slip_alert = css(".slip form [role=alert]")

// The outline's names, with one text for each lane and one for the quay.
pub fn lanes(tab: BrowserTab) -> List<Text> {
  headings = tab.texts(css(".heading .name"))
  var groups = List<List<Text>>()
  for name in tab.texts(css(".line .name")) {
    if headings.has(name) { groups.push([]) } else { groups[groups.size - 1].push(name) }
  }

  groups.map(names => names.join(", "))
}

pub const sample_lanes: List<Text> = [
  "The feed truck, The nurse, Erlend's tractor, Flatbed trailer",
  "The school bus, The birdwatchers, The oil tanker, The minister",
  "The vet, The post van, Mrs Flett, Livestock trailer",
  "Magnus, Boat trailer",
]

pub fn lengths_left(tab: BrowserTab) -> List<Text> { tab.texts(css(".length-left b")) }

// The note in the margin beside a vehicle or a lane, or "" if there's none.
pub fn note_beside(tab: BrowserTab, name: Str) -> Text {
  at = tab.texts(css(".line:has(.note) .name")).find(name) else return ""
  tab.texts(css(".line .note"))[at]
}

// What the notices say, without their buttons.
pub fn notices(tab: BrowserTab) -> List<Text> {
  tab.texts(css(".toast")).map(text => text.replace(" ×", ""))
}

// Those who are crossed off in the boarding order.
pub fn ticked(tab: BrowserTab) -> List<Text> { tab.texts(css(".waved")) }

pub fn next_call(tab: BrowserTab) -> Text { tab.texts(css(".next")).join("") }

pub fn stamp(tab: BrowserTab) -> Text { tab.texts(css(".stamp")).join(" | ") }

// What was last announced to screen readers.
pub fn news(tab: BrowserTab) -> Text { tab.texts(css(".news [role=status]")).join("") }

// Why the slip wasn't saved, or "" if it doesn't say.
pub fn problem(tab: BrowserTab) -> Text { tab.texts(slip_alert).join(" | ") }

pub fn faded(tab: BrowserTab) -> List<Text> { tab.texts(css(".vehicle.ashore .name")) }
