// The lengths and heights on a slip.
import test_tabs { BrowserTab, css, open_blank_tab, open_tab }
import ./helpers/handling { amend, book, key_in, pick }
import ./helpers/reading { lanes, lengths_left, notices, problem, sample_lanes, slip_alert }

with test_tabs

fn size(tab: BrowserTab) -> Text { "{tab.value("Length (m)")} by {tab.value("Height (m)")}" }

fn trailer_size(tab: BrowserTab) -> Text {
  "{tab.value("Its length (m)")} by {tab.value("Its height (m)")}"
}

test "the school bus keeps its size as a van, until another is typed" {
  tab = open_tab("/")
  pick(tab, "The school bus", "Amend…")
  tab.type("Vehicle", "Van")
  expect size(tab) == "5.8 by 2.6"
  tab.click("Save")
  key_in(tab, "The school bus", "3")
  expect notices(tab)
    == ["Not moved. The side deck clears 2.1 m, too low for the school bus at 2.6 m."]
  expect lengths_left(tab) == ["1.9 m", "5.1 m", "5.3 m"]

  amend(tab, "The school bus", [("Length (m)", "5.0"), ("Vehicle", "Car")])
  expect lengths_left(tab) == ["1.9 m", "5.9 m", "5.3 m"]
  pick(tab, "The school bus", "Amend…")
  expect size(tab) == "5.0 by 2.6"
}

test "a caravan keeps its size as a flatbed, even by way of no trailer" {
  tab = open_tab("/")
  book(tab, "the crofter", fields: [("Towing", "Caravan")])
  pick(tab, "The crofter", "Amend…")
  tab.type("Towing", "Flatbed trailer")
  expect trailer_size(tab) == "6.5 by 2.6"
  for kind in ["Nothing", "Flatbed trailer"] { tab.type("Towing", kind) }
  expect trailer_size(tab) == "6.5 by 2.6"
  tab.click("Save")
  key_in(tab, "The crofter", "3")
  expect notices(tab)
    == ["Not moved. The side deck clears 2.1 m, too low for the flatbed trailer at 2.6 m."]
}

test "a trailer that's added, and a new booking, get their kind's usual size" {
  tab = open_tab("/")
  pick(tab, "The nurse", "Amend…")
  tab.type("Towing", "Caravan")
  expect trailer_size(tab) == "6.5 by 2.6"
  tab.type("Towing", "Boat trailer")
  expect trailer_size(tab) == "5.5 by 2.3" and size(tab) == "3.9 by 1.5"
  tab.click("Cancel")
  tab.click("Book a vehicle")
  tab.type("Vehicle", "Truck")
  expect size(tab) == "8.0 by 3.4"
}

const what_a_size_is =
  "Not saved. A size has to be in meters to one decimal place, from 0.1 to 99.9."

test "zeros after the tenths make no difference, in any of the four fields" {
  tab = open_tab("/")
  book(tab, "the baker", fields: [("Length (m)", "4.50"), ("Height (m)", "2.10")])
  tab.press("3")
  expect lanes(tab)[2] == "{sample_lanes[2]}, The baker" and lengths_left(tab)[2] == "0.8 m"
  tab.reload()
  pick(tab, "The baker", "Amend…")
  expect size(tab) == "4.5 by 2.1"
  tab.click("Cancel")

  amend(tab, "Mrs Flett", [("Its length (m)", "3.50"), ("Its height (m)", "2.00")])
  expect lengths_left(tab)[2] == "0.5 m"
}

test "what isn't a size books nobody, and the slip keeps it and says what it wants" {
  set_time_limit(2m)
  (field, typed) = each(
    ("Length (m)", "4.25"),
    ("Length (m)", "4.5 m"),
    ("Length (m)", "0.00"),
    ("Length (m)", "100.00"),
    ("Height (m)", "2.11"),
  )
  tab = open_tab("/")
  book(tab, "the baker", fields: [(field, typed)])
  expect lanes(tab) == sample_lanes and tab.value(field) == typed and tab.is_focused(field)
  expect problem(tab) == what_a_size_is
}

test "on a phone, a wrong size and what's wanted are both on the screen" {
  tab = open_tab("/")
  tab.resize(390, 750)
  pick(tab, "Magnus", "Amend…")
  tab.type("Length (m)", "4.25")
  tab.press("enter")
  slip = tab.bounding_box(css(".slip"))
  for shown in [tab.bounding_box("Length (m)"), tab.bounding_box(slip_alert)] {
    expect shown.y >= slip.y and shown.y + shown.height <= slip.y + slip.height
  }
}

const size_fields: List<Text> = ["Length (m)", "Height (m)", "Its length (m)", "Its height (m)"]

test "any size is saved exactly however many zeros follow it, and refused if a digit does" {
  set_time_limit(4m)
  (language, mark) = each(("en-GB", "."), ("de", ","), ("de", "."))
  tab = open_blank_tab()
  tab.set_language(language)
  tab.visit("/")
  pick(tab, "Magnus", "Amend…")
  for zeros, field in size_fields {
    tenths = 1 + Random.below(999)
    typed = "{tenths / 10}{mark}{tenths % 10}{"0".repeat(zeros)}"
    tab.type(field, "{typed}{1 + Random.below(9)}")
    tab.click("Save")
    expect problem(tab) == what_a_size_is and tab.is_focused(field)

    tab.type(field, typed)
    tab.click("Save")
    pick(tab, "Magnus", "Amend…")
    expect tab.value(field) == "{tenths / 10}.{tenths % 10}"
  }
}

test "a comma isn't taken for a point where it could mark the thousands" {
  tab = open_tab("/")
  amend(tab, "Magnus", [("Length (m)", "1,000")])
  expect problem(tab) == what_a_size_is
}

test "a trailer's wrong size doesn't count once the trailer is taken off" {
  tab = open_tab("/")
  amend(tab, "Mrs Flett", [("Its length (m)", "3.25")])
  expect problem(tab) == what_a_size_is
  tab.type("Towing", "Nothing")
  tab.click("Save")
  expect lanes(tab)[2] == "The vet, The post van, Mrs Flett" and lengths_left(tab)[2] == "8.5 m"
  tab.click("Undo")
  expect lanes(tab) == sample_lanes and lengths_left(tab)[2] == "5.3 m"
}
