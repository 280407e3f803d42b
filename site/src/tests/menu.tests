// A vehicle's menu. Its swaps are in swapping.tests, and its amendments in slip.tests.
import test_tabs { open_tab, role }
import ./helpers/handling { book, click_each, pick, press_each }
import ./helpers/reading { lanes, line_of, notices, sample_lanes }

with test_tabs

test "striking out a vehicle takes its trailer too, and can be undone" {
  tab = open_tab("/")
  pick(tab, "Mrs Flett", "Strike out")
  expect lanes(tab)[2] == "The vet, The post van"
  tab.click("Undo")
  expect lanes(tab) == sample_lanes
}

test "a vehicle's menu moves it, by the same rules" {
  tab = open_tab("/")
  pick(tab, "The nurse", "Send to the middle lane")
  pick(tab, "The nurse", "Move up")
  expect lanes(tab)[1].ends_with("The oil tanker, The nurse, The minister")
  pick(tab, "The vet", "Send to the middle lane")
  expect notices(tab)
    == ["Not moved. The vet would overfill the middle lane by 3.4 m from Kirkhaven to Arnsay."]
}

test "the menu works from the keys, which then go back to the outline" {
  tab = open_tab("/")
  tab.click(line_of("The nurse"))
  press_each(tab, "tab enter down enter")
  expect lanes(tab)[0] == "The feed truck, Erlend's tractor, Flatbed trailer, The nurse"
  tab.press("shift+up")
  expect lanes(tab) == sample_lanes
}

test "a menu whose booking was undone doesn't open again by itself at Redo" {
  tab = open_tab("/")
  book(tab, "Jo")
  tab.click("Options for Jo")
  press_each(tab, "ctrl+z ctrl+y")
  expect lanes(tab)[3].ends_with("Jo")
  expect tab.count(role(:menuitem)) == 0
}

test "a menu stays shut however another tab takes its booking away and brings it back" {
  set_time_limit(2m)
  (first, second) = (open_tab("/"), open_tab("/"))
  first.click(line_of("The vet"))
  first.click("Options for the vet")
  expect first.count(role(:menuitem)) == 8
  if each(true, false) {
    pick(second, "The vet", "Strike out")
  } else {
    click_each(second, ["Start again", "Start a blank page", "Rub out"])
  }

  second.click("Undo")
  expect lanes(first) == sample_lanes
  expect first.count(role(:menuitem)) == 0
}
