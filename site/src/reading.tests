// Helpers with which the page tests read the book.
import test_tabs { BrowserTab, css }

// The outline's names, with one text for each lane and one for the quay.
pub fn lanes(tab: BrowserTab) -> List<Text> {
  headings = tab.texts(css(".heading .name"))
  var groups = List<List<Text>>()
  for name in tab.texts(css(".line .name")) {
    if headings.has(name) { groups.push([]) } else { groups[groups.size - 1].push(name) }
  }

  groups.map(names => names.join(", "))
}

pub const sample_lanes: List<Text> = [
  "The feed truck, The nurse, Erlend's tractor, Flatbed trailer",
  "The school bus, The birdwatchers, The oil tanker, The minister",
  "The vet, The post van, Mrs Flett, Livestock trailer",
  "Magnus, Boat trailer",
]

pub fn lengths_left(tab: BrowserTab) -> List<Text> { tab.texts(css(".length-left b")) }

// The note in the margin beside a vehicle or a lane, or "" if there's none.
pub fn note_beside(tab: BrowserTab, name: Str) -> Text {
  at = tab.texts(css(".line:has(.note) .name")).find(name) else return ""
  tab.texts(css(".line .note"))[at]
}
