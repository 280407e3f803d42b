// How the book words things.
import unicode
import ./boat { Meters, Place }
import ./plans { Booking }

pub fn capitalized(text: Str) -> Text {
  for first in text.chars { return "{unicode.title_char(first)}{text["{first}".size..]}" }
  ""
}

pub fn meters(length: Meters) -> Text { "{length} m" }

// Joins words as in "port, middle or starboard".
pub fn listed(items: [Text], conjunction: Str) -> Text {
  if items.size <= 1 { return items.join("") }
  last = items.size - 1
  "{items[..last].join(", ")} {conjunction} {items[last]}"
}

pub fn names(bookings: [Booking]) -> Text {
  listed(bookings.map(it => Text(it.vehicle.name)), "and")
}

pub fn place_title(place: Place) -> Text {
  match place {
    :aboard(lane) => lane.title
    :quay => "On the quay"
  }
}

expect capitalized("the nurse") == "The nurse"
expect capitalized("éamon") == "Éamon"
expect meters(24.0) == "24.0 m"
