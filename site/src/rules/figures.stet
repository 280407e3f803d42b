// A length or a height, as it stands in its field on a slip.
import unicode
import ./boat { Meters }
import ./vehicles { Measure }

// `size` is none while the text isn't one. A figure that wasn't written in is only a suggestion.
pub type Figure {
  pub readonly text: Text,
  pub readonly size: Measure?,
  pub readonly is_written: Bool,
}

pub const blank = Figure { text: "", size: none, is_written: false }

pub fn suggested(size: Measure) -> Figure { Figure { text: "{size}", size, is_written: false } }

// A booked figure counts as written, even if it's the usual one.
pub fn booked(size: Measure) -> Figure { Figure { text: "{size}", size, is_written: true } }

pub fn typed(text: Str, has_decimal_comma: Bool) -> Figure {
  meters = Meters.read(in_plain_digits(unicode.trim(text), has_decimal_comma))
  Figure { text, size: if meters is some(it) { Measure.of(it) } else { none }, is_written: true }
}

// A keyboard may have another script's digits, and its own decimal mark.
fn in_plain_digits(text: Str, has_decimal_comma: Bool) -> Text {
  var plain = ""
  for char in text.chars {
    if unicode.digit_value(char) is some(digit) {
      plain.add("{digit}")
    } else if char is '٫' | '．' or (char == ',' and has_decimal_comma) {
      plain.add(".")
    } else {
      plain.push_char(char)
    }
  }

  plain
}

pub fn Figure.is_wrong(self) -> Bool { @size is none and not @text.is_blank() }
