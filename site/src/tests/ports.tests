import test_tabs { css, open_tab }
import ../rules/boat { Place }
import ../rules/helpers { car, plan_of, port }
import ./helpers/handling { key_in, turn_to }
import ./helpers/opening { open_at }
import ./helpers/reading { note_beside, stamp }

with test_tabs

test "choosing a port fades those who are already ashore, with their trailers" {
  tab = open_tab("/")
  faded_lines = css(".line.ashore .name")
  turn_to(tab, "Arnsay")
  expect tab.texts(faded_lines) == ["Magnus", "Boat trailer"]
  turn_to(tab, "Bruna")
  expect tab.texts(faded_lines)
    == ["The nurse", "The school bus", "The post van", "Magnus", "Boat trailer"]
  turn_to(tab, "Calfholm")
  expect tab.texts(css(".line:not(.ashore, .heading) .name"))
    == ["The feed truck", "The birdwatchers", "The minister", "Mrs Flett", "Livestock trailer"]
  turn_to(tab, "Kirkhaven")
  expect tab.count(faded_lines) == 0
}

test "the tabs and the summary count who is boxed in at each island" {
  tab = open_tab("/")
  expect tab.texts(css(".index:has(.stuck)")) == ["Arnsay 2 boxed in", "Bruna 2 boxed in"]
  expect tab.texts(css(".run li")) == [
    "Kirkhaven 7.40 10 of 11 aboard. Left on the quay: Magnus.",
    "Arnsay 8.15 1 drives straight off. Boxed in: the nurse and the post van.",
    "Bruna 8.50 1 drives straight off. Boxed in: Erlend's tractor and the oil tanker.",
    "Calfholm 9.35 4 drive straight off.",
  ]
}

test "an island's page accounts for every vehicle" {
  tab = open_tab("/")
  turn_to(tab, "Bruna")
  expect tab.texts(css(".arrival > div")) == [
    "Boxed in Erlend's tractor, behind the feed truck in the port lane. "
      + "The oil tanker, behind the birdwatchers in the middle lane.",
    "Driving straight off The vet.",
    "Staying aboard The feed truck, the birdwatchers, the minister and Mrs Flett.",
    "Landed earlier The nurse, the school bus and the post van.",
    "Left at Kirkhaven Magnus.",
  ]
}

test "the sample can be worked out by hand, and is stamped clear only at the end" {
  tab = open_tab("/")
  expect stamp(tab) == "4 boxed in on the run"
  key_in(tab, "The post van", "shift+up")
  key_in(tab, "The nurse", "3 shift+up shift+up")
  key_in(tab, "The oil tanker", "shift+up")
  key_in(tab, "The feed truck", "shift+down")
  expect stamp(tab) == "1 left on the quay"
  key_in(tab, "The school bus", "shift+up shift+up shift+up")
  key_in(tab, "Magnus", "2 shift+up shift+up")
  expect stamp(tab) == "1 boxed in on the run"
  tab.press("shift+up")
  expect stamp(tab) == "Clear to sail"
}

test "at an island, the margin leaves out what is over and done with" {
  tab = open_tab("/")
  turn_to(tab, "Bruna")
  expect note_beside(tab, "The nurse") == "Went ashore at Arnsay."
  expect note_beside(tab, "The vet") == "Drives straight off here."
  expect note_beside(tab, "The feed truck")
    == "Stays on to Calfholm, but ahead of Erlend's tractor."
  expect note_beside(tab, "Erlend's tractor") == "Boxed in at Bruna by the feed truck."
  expect note_beside(tab, "Starboard lane") == "Low side deck: 2.1 m headroom."
}

test "an island's page names all who are in the way, and marks nobody who is stuck further on" {
  tab = open_at(plan_of([
    (port, car("Cal", island: :calfholm)),
    (port, car("Cath", island: :calfholm)),
    (port, car("Bru", island: :bruna)),
    (port, car("Arn", island: :arnsay)),
  ]))

  turn_to(tab, "Arnsay")
  expect tab.texts(css(".arrival > div")) == [
    "Boxed in Arn, behind Cal, Cath and Bru in the port lane.",
    "Staying aboard Cal, Cath and Bru.",
  ]
  expect note_beside(tab, "Arn") == "Boxed in at Arnsay by Cal and 2 more."
  expect tab.texts(css(".parked.stuck text")) == ["Arn"]
}

test "all those left on the quay are counted on the stamp, and named on every page" {
  tab = open_at(plan_of([(Place.quay, car("Ann")), (port, car("Bo")), (Place.quay, car("Cy"))]))
  expect stamp(tab) == "2 left on the quay"
  expect tab.texts(css(".waiting")) == ["2 waiting"]
  expect tab.is_visible("1 of 3 aboard.") and tab.is_visible("Left on the quay: Ann and Cy.")
  turn_to(tab, "Bruna")
  expect tab.texts(css(".arrival > div")) == ["Landed earlier Bo.", "Left at Kirkhaven Ann and Cy."]
  turn_to(tab, "Wave aboard")
  expect tab.is_visible("Staying on the quay: Ann and Cy.")
  tab.click("Copy")
  expect tab.copied()
    == "At Kirkhaven:\nPort lane:\n1. Bo, for Arnsay.\nStaying on the quay: Ann and Cy."
}

test "an island's heading says when the boat arrives, or where she leaves for" {
  tab = open_tab("/")
  heading = css(".right hgroup > *")
  turn_to(tab, "Arnsay")
  expect tab.texts(heading) == ["At Arnsay", "As the ramp goes down at 8.15"]
  tab.click("Leaving")
  expect tab.texts(heading) == ["At Arnsay", "As the boat leaves for Bruna"]
  turn_to(tab, "Calfholm")
  expect tab.texts(heading) == ["At Calfholm", "As the ramp goes down at 9.35"]
}
