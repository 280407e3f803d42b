// How the book words things.
import unicode
import ./boat { Meters, Place }

pub fn capitalized(text: Str) -> Text {
  for first in text.chars { return "{unicode.title_char(first)}{text["{first}".size..]}" }
  ""
}

pub fn meters(length: Meters) -> Text { "{length} m" }

pub fn place_title(place: Place) -> Text {
  match place {
    :aboard(lane) => lane.title
    :quay => "On the quay"
  }
}

expect capitalized("the nurse") == "The nurse"
expect capitalized("éamon") == "Éamon"
expect meters(24.0) == "24.0 m"
