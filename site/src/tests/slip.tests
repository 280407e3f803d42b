// The slip, on which a booking is made or amended. The tests of its sizes come last.
import test_tabs { BrowserTab, css, open_blank_tab, open_tab, role }
import ./helpers/handling { amend, book, key_in, pick }
import ./helpers/reading {
  lanes, lengths_left, note_beside, notices, problem, sample_lanes, slip_alert, stamp,
}

with test_tabs

test "a new booking waits on the quay, ready to be keyed aboard" {
  tab = open_tab("/")
  book(tab, " the baker ", fields: [("Vehicle", "Van"), ("Bound for", "Bruna")])
  expect lanes(tab)[3] == "Magnus, Boat trailer, The baker"
  tab.press("2")
  expect lengths_left(tab) == ["1.9 m", "0.1 m", "5.3 m"]
  expect note_beside(tab, "The baker") == "Boxed in at Bruna by the birdwatchers and the minister."
}

test "a joiner is booked on the slip, waits on the quay, and has both ports on her line" {
  tab = open_tab("/")
  book(tab, "the doctor", fields: [("Boards at", "Arnsay"), ("Bound for", "Calfholm")])
  tab.reload()
  expect lanes(tab)[3] == "Magnus, Boat trailer, The doctor"
  expect tab.texts(css(".entry")).last() == "The doctor 4.3 m Arnsay to 3 Calfholm"
  tab.click("Book a vehicle")
  expect tab.value("Boards at") == "kirkhaven"
}

test "a slip whose island doesn't come after its port isn't saved" {
  tab = open_tab("/")
  book(tab, "the doctor", fields: [("Boards at", "Bruna"), ("Bound for", each("Bruna", "Arnsay"))])
  expect problem(tab) == "Not saved. It boards at Bruna, so it has to be bound for a later island."
  expect lanes(tab) == sample_lanes
}

test "a half-filled slip books nothing, and is blank the next time" {
  tab = open_tab("/")
  tab.click("Book a vehicle")
  tab.type("Towing", "Caravan")
  tab.click("Add to the quay")
  expect tab.is_visible("A booking needs a name, and every length and height.")
  tab.type("Who", "Jo")
  for length in ["", "0", "long", "4.25"] {
    tab.type("Its length (m)", length)
    tab.click("Add to the quay")
  }

  tab.click("Cancel")
  expect lanes(tab) == sample_lanes
  tab.click("Book a vehicle")
  expect tab.value("Who") == "" and tab.value("Towing") == ""
}

test "a stray click beside the slip doesn't throw it away, though Escape does" {
  tab = open_tab("/")
  tab.click("Book a vehicle")
  tab.type("Who", "the baker")
  tab.point_at(css(".slip"), -20.0, 20.0)
  tab.pointer_down()
  tab.pointer_up()
  expect tab.value("Who") == "the baker"
  expect tab.count(role(:dialog)) == 1
  tab.press("escape")
  expect tab.count(role(:dialog)) == 0
}

test "a trailer can be added to a vehicle on deck only if it fits there" {
  tab = open_tab("/")
  amend(tab, "The nurse", [("Towing", "Flatbed trailer")])
  expect problem(tab)
    == "Not saved. The nurse, with the flatbed trailer, would overfill the port lane by 2.1 m "
      + "from Kirkhaven to Arnsay. Move it to the quay first."
  tab.type("Its length (m)", "1.9")
  tab.click("Save")
  expect lanes(tab)[0]
    == "The feed truck, The nurse, Flatbed trailer, Erlend's tractor, Flatbed trailer"
  expect lengths_left(tab)[0] == "0.0 m"
}

test "a change of island is saved, and the margin and the stamp follow it" {
  tab = open_tab("/")
  amend(tab, "The feed truck", [("Bound for", "Arnsay")])
  expect lanes(tab) == sample_lanes
  expect note_beside(tab, "The nurse") == ""
  expect stamp(tab) == "2 boxed in on the run"
}

test "a vehicle's port can only be amended once it's on the quay" {
  tab = open_tab("/")
  for refusal in [
    "Not saved. Where a vehicle boards can't be changed while it has a lane. Move it to the quay first.",
    "",
  ] {
    amend(tab, "The vet", [("Boards at", "Arnsay")])
    expect problem(tab) == refusal
    if refusal != "" { tab.click("Cancel") }
    key_in(tab, "The vet", "0")
  }

  expect tab.texts(css(".entry")).last() == "The vet 4.6 m Arnsay to 2 Bruna"
}

test "a slip that was left open doesn't overwrite what another tab did to its booking" {
  (first, second) = (open_tab("/"), open_tab("/"))
  pick(first, "The vet", "Amend…")
  amend(second, "The vet", [("Who", "the locum")])
  first.click("Save")
  expect first.is_visible("Not saved. This booking has been changed or struck out in another tab.")
  expect lanes(second)[2].starts_with("The locum")
}

test "choosing a kind doesn't overwrite a size that was typed" {
  tab = open_tab("/")
  tab.click("Book a vehicle")
  tab.type("Length (m)", "9.1")
  tab.type("Vehicle", "Truck")
  expect tab.value("Length (m)") == "9.1" and tab.value("Height (m)") == "3.4"
}

test "no choice of kinds changes a figure that was typed, even if it's a usual one" {
  set_time_limit(4m)
  (list, field, figure) = each(
    ("Vehicle", "Length (m)", "4.3"),
    ("Vehicle", "Height (m)", "2.9"),
    ("Towing", "Its length (m)", "5.5"),
    ("Towing", "Its height (m)", "1.2"),
  )
  tab = open_tab("/")
  tab.click("Book a vehicle")
  tab.type("Towing", "Flatbed trailer")
  tab.type(field, figure)
  for _ in 0..7 { tab.press_in(list, "down") }
  expect tab.value(list) == if list == "Vehicle" { "tanker" } else { "caravan" }
  expect tab.value(field) == figure
}

test "a tall load stays tall when its kind is put right" {
  tab = open_tab("/")
  book(tab, "the joiner", fields: [
    ("Height (m)", "2.6"), ("Vehicle", "Minibus"), ("Vehicle", "Van"),
  ])
  tab.press("3")
  expect notices(tab) == ["Not moved. The side deck clears 2.1 m, too low for the joiner at 2.6 m."]
}

fn size(tab: BrowserTab) -> Text { "{tab.value("Length (m)")} by {tab.value("Height (m)")}" }

fn trailer_size(tab: BrowserTab) -> Text {
  "{tab.value("Its length (m)")} by {tab.value("Its height (m)")}"
}

test "the school bus keeps its size as a van, until another is typed" {
  tab = open_tab("/")
  pick(tab, "The school bus", "Amend…")
  tab.type("Vehicle", "Van")
  expect size(tab) == "5.8 by 2.6"
  tab.click("Save")
  key_in(tab, "The school bus", "3")
  expect notices(tab)
    == ["Not moved. The side deck clears 2.1 m, too low for the school bus at 2.6 m."]
  expect lengths_left(tab) == ["1.9 m", "5.1 m", "5.3 m"]

  amend(tab, "The school bus", [("Length (m)", "5.0"), ("Vehicle", "Car")])
  expect lengths_left(tab) == ["1.9 m", "5.9 m", "5.3 m"]
  pick(tab, "The school bus", "Amend…")
  expect size(tab) == "5.0 by 2.6"
}

test "a caravan keeps its size as a flatbed, even by way of no trailer" {
  tab = open_tab("/")
  book(tab, "the crofter", fields: [("Towing", "Caravan")])
  pick(tab, "The crofter", "Amend…")
  tab.type("Towing", "Flatbed trailer")
  expect trailer_size(tab) == "6.5 by 2.6"
  for kind in ["Nothing", "Flatbed trailer"] { tab.type("Towing", kind) }
  expect trailer_size(tab) == "6.5 by 2.6"
  tab.click("Save")
  key_in(tab, "The crofter", "3")
  expect notices(tab)
    == ["Not moved. The side deck clears 2.1 m, too low for the flatbed trailer at 2.6 m."]
}

test "a trailer that's added, and a new booking, get their kind's usual size" {
  tab = open_tab("/")
  pick(tab, "The nurse", "Amend…")
  tab.type("Towing", "Caravan")
  expect trailer_size(tab) == "6.5 by 2.6"
  tab.type("Towing", "Boat trailer")
  expect trailer_size(tab) == "5.5 by 2.3" and size(tab) == "3.9 by 1.5"
  tab.click("Cancel")
  tab.click("Book a vehicle")
  tab.type("Vehicle", "Truck")
  expect size(tab) == "8.0 by 3.4"
}

const what_a_size_is =
  "Not saved. A size has to be in meters to one decimal place, from 0.1 to 99.9."

test "zeros after the tenths make no difference, in any of the four fields" {
  tab = open_tab("/")
  book(tab, "the baker", fields: [("Length (m)", "4.50"), ("Height (m)", "2.10")])
  tab.press("3")
  expect lanes(tab)[2] == "{sample_lanes[2]}, The baker" and lengths_left(tab)[2] == "0.8 m"
  tab.reload()
  pick(tab, "The baker", "Amend…")
  expect size(tab) == "4.5 by 2.1"
  tab.click("Cancel")

  amend(tab, "Mrs Flett", [("Its length (m)", "3.50"), ("Its height (m)", "2.00")])
  expect lengths_left(tab)[2] == "0.5 m"
}

test "what isn't a size books nobody, and the slip keeps it and says what it wants" {
  set_time_limit(2m)
  (field, typed) = each(
    ("Length (m)", "4.25"),
    ("Length (m)", "4.5 m"),
    ("Length (m)", "0.00"),
    ("Length (m)", "100.00"),
    ("Height (m)", "2.11"),
  )
  tab = open_tab("/")
  book(tab, "the baker", fields: [(field, typed)])
  expect lanes(tab) == sample_lanes and tab.value(field) == typed and tab.is_focused(field)
  expect problem(tab) == what_a_size_is
}

test "on a phone, a wrong size and what's wanted are both on the screen" {
  tab = open_tab("/")
  tab.resize(390, 750)
  pick(tab, "Magnus", "Amend…")
  tab.type("Length (m)", "4.25")
  tab.press("enter")
  slip = tab.bounding_box(css(".slip"))
  for shown in [tab.bounding_box("Length (m)"), tab.bounding_box(slip_alert)] {
    expect shown.y >= slip.y and shown.y + shown.height <= slip.y + slip.height
  }
}

const size_fields: List<Text> = ["Length (m)", "Height (m)", "Its length (m)", "Its height (m)"]

test "any size is saved exactly however many zeros follow it, and refused if a digit does" {
  set_time_limit(4m)
  (language, mark) = each(("en-GB", "."), ("de", ","), ("de", "."))
  tab = open_blank_tab()
  tab.set_language(language)
  tab.visit("/")
  pick(tab, "Magnus", "Amend…")
  for zeros, field in size_fields {
    tenths = 1 + Random.below(999)
    typed = "{tenths / 10}{mark}{tenths % 10}{"0".repeat(zeros)}"
    tab.type(field, "{typed}{1 + Random.below(9)}")
    tab.click("Save")
    expect problem(tab) == what_a_size_is and tab.is_focused(field)

    tab.type(field, typed)
    tab.click("Save")
    pick(tab, "Magnus", "Amend…")
    expect tab.value(field) == "{tenths / 10}.{tenths % 10}"
  }
}

test "a comma isn't taken for a point where it could mark the thousands" {
  tab = open_tab("/")
  amend(tab, "Magnus", [("Length (m)", "1,000")])
  expect problem(tab) == what_a_size_is
}

test "a trailer's wrong size doesn't count once the trailer is taken off" {
  tab = open_tab("/")
  amend(tab, "Mrs Flett", [("Its length (m)", "3.25")])
  expect problem(tab) == what_a_size_is
  tab.type("Towing", "Nothing")
  tab.click("Save")
  expect lanes(tab)[2] == "The vet, The post van, Mrs Flett" and lengths_left(tab)[2] == "8.5 m"
  tab.click("Undo")
  expect lanes(tab) == sample_lanes and lengths_left(tab)[2] == "5.3 m"
}
