import test_tabs { css, open_tab, role }
import ./helpers/handling { amend, book, click_each, pick, press_each }
import ./helpers/reading {
  lanes, lengths_left, line_of, note_beside, notices, problem, sample_lanes, stamp,
}

with test_tabs

test "a new booking waits on the quay, ready to be keyed aboard" {
  tab = open_tab("/")
  book(tab, " the baker ", fields: [("Vehicle", "Van"), ("Bound for", "Bruna")])
  expect lanes(tab)[3] == "Magnus, Boat trailer, The baker"
  tab.press("2")
  expect lengths_left(tab) == ["1.9 m", "0.1 m", "5.3 m"]
  expect note_beside(tab, "The baker") == "Boxed in at Bruna by the birdwatchers and the minister."
}

test "choosing a kind doesn't overwrite a size that was typed" {
  tab = open_tab("/")
  tab.click("Book a vehicle")
  tab.type("Length (m)", "9.1")
  tab.type("Vehicle", "Truck")
  expect tab.value("Length (m)") == "9.1" and tab.value("Height (m)") == "3.4"
}

test "no choice of kinds changes a figure that was typed, even if it's a usual one" {
  set_time_limit(4m)
  (list, field, figure) = each(
    ("Vehicle", "Length (m)", "4.3"),
    ("Vehicle", "Height (m)", "2.9"),
    ("Towing", "Its length (m)", "5.5"),
    ("Towing", "Its height (m)", "1.2"),
  )
  tab = open_tab("/")
  tab.click("Book a vehicle")
  tab.type("Towing", "Flatbed trailer")
  tab.type(field, figure)
  for _ in 0..7 { tab.press_in(list, "down") }
  expect tab.value(list) == if list == "Vehicle" { "tanker" } else { "caravan" }
  expect tab.value(field) == figure
}

test "a tall load stays tall when its kind is put right" {
  tab = open_tab("/")
  book(tab, "the joiner", fields: [
    ("Height (m)", "2.6"), ("Vehicle", "Minibus"), ("Vehicle", "Van"),
  ])
  tab.press("3")
  expect notices(tab) == ["Not moved. The side deck clears 2.1 m, too low for the joiner at 2.6 m."]
}

test "a half-filled slip books nothing, and is blank the next time" {
  tab = open_tab("/")
  tab.click("Book a vehicle")
  tab.type("Towing", "Caravan")
  tab.click("Add to the quay")
  expect tab.is_visible("A booking needs a name, and every length and height.")
  tab.type("Who", "Jo")
  for length in ["", "0", "long", "4.25"] {
    tab.type("Its length (m)", length)
    tab.click("Add to the quay")
  }

  tab.click("Cancel")
  expect lanes(tab) == sample_lanes
  tab.click("Book a vehicle")
  expect tab.value("Who") == "" and tab.value("Towing") == ""
}

test "a stray click beside the slip doesn't throw it away, though Escape does" {
  tab = open_tab("/")
  tab.click("Book a vehicle")
  tab.type("Who", "the baker")
  tab.point_at(css(".slip"), -20.0, 20.0)
  tab.pointer_down()
  tab.pointer_up()
  expect tab.value("Who") == "the baker"
  expect tab.count(role(:dialog)) == 1
  tab.press("escape")
  expect tab.count(role(:dialog)) == 0
}

test "a trailer can be added to a vehicle on deck only if it fits there" {
  tab = open_tab("/")
  amend(tab, "The nurse", [("Towing", "Flatbed trailer")])
  expect problem(tab)
    == "Not saved. The nurse, with the flatbed trailer, would overfill the port lane by 2.1 m "
      + "from Kirkhaven to Arnsay. Move it to the quay first."
  tab.type("Its length (m)", "1.9")
  tab.click("Save")
  expect lanes(tab)[0]
    == "The feed truck, The nurse, Flatbed trailer, Erlend's tractor, Flatbed trailer"
  expect lengths_left(tab)[0] == "0.0 m"
}

test "a change of island is saved, and the margin and the stamp follow it" {
  tab = open_tab("/")
  amend(tab, "The feed truck", [("Bound for", "Arnsay")])
  expect lanes(tab) == sample_lanes
  expect note_beside(tab, "The nurse") == ""
  expect stamp(tab) == "2 boxed in on the run"
}

test "striking out a vehicle takes its trailer too, and can be undone" {
  tab = open_tab("/")
  pick(tab, "Mrs Flett", "Strike out")
  expect lanes(tab)[2] == "The vet, The post van"
  tab.click("Undo")
  expect lanes(tab) == sample_lanes
}

test "a vehicle's menu moves it, by the same rules" {
  tab = open_tab("/")
  pick(tab, "The nurse", "Send to the middle lane")
  pick(tab, "The nurse", "Move up")
  expect lanes(tab)[1].ends_with("The oil tanker, The nurse, The minister")
  pick(tab, "The vet", "Send to the middle lane")
  expect notices(tab)
    == ["Not moved. The vet would overfill the middle lane by 3.4 m from Kirkhaven to Arnsay."]
}

test "the menu works from the keys, which then go back to the outline" {
  tab = open_tab("/")
  tab.click(line_of("The nurse"))
  press_each(tab, "tab enter down enter")
  expect lanes(tab)[0] == "The feed truck, Erlend's tractor, Flatbed trailer, The nurse"
  tab.press("shift+up")
  expect lanes(tab) == sample_lanes
}

test "a menu whose booking was undone doesn't open again by itself at Redo" {
  tab = open_tab("/")
  book(tab, "Jo")
  tab.click("Options for Jo")
  press_each(tab, "ctrl+z ctrl+y")
  expect lanes(tab)[3].ends_with("Jo")
  expect tab.count(role(:menuitem)) == 0
}

test "a menu stays shut however another tab takes its booking away and brings it back" {
  set_time_limit(2m)
  (first, second) = (open_tab("/"), open_tab("/"))
  first.click(line_of("The vet"))
  first.click("Options for the vet")
  expect first.count(role(:menuitem)) == 8
  if each(true, false) {
    pick(second, "The vet", "Strike out")
  } else {
    click_each(second, ["Start again", "Start a blank page", "Rub out"])
  }

  second.click("Undo")
  expect lanes(first) == sample_lanes
  expect first.count(role(:menuitem)) == 0
}
