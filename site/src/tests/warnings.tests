// What the margin, the stamp and the summary say of who is boxed in or left behind.
import test_tabs { css, open_tab }
import ../rules/boat { Place }
import ../rules/helpers { car, plan_of, port }
import ./helpers/handling { key_in, turn_to }
import ./helpers/opening { open_at }
import ./helpers/reading { note_beside, stamp }

with test_tabs

test "the margin says who is boxed in, and by whom" {
  tab = open_tab("/")
  expect tab.texts(css(".line:has(.note.trouble) .name"))
    == ["The nurse", "Erlend's tractor", "The oil tanker", "The post van", "Magnus"]
  expect note_beside(tab, "The nurse") == "Boxed in at Arnsay by the feed truck."
  expect note_beside(tab, "The oil tanker") == "Boxed in at Bruna by the birdwatchers."
  expect note_beside(tab, "The feed truck")
    == "Stays on to Calfholm, but ahead of the nurse and Erlend's tractor."
  expect note_beside(tab, "The minister") == ""
  expect note_beside(tab, "Magnus") == "Needs 10.2 m. No lane can take it as things stand."
}

test "of two visitors in a lane, the margin and the drawing only mark the one who is stuck" {
  tab = open_at(plan_of([
    (port, car("the visitor")),
    (port, car("Cal", island: :calfholm)),
    (port, car("the visitor")),
  ]))

  expect tab.texts(css(".vehicle .note"))
    == ["Stays on to Calfholm, but ahead of the visitor.", "Boxed in at Arnsay by Cal."]
  expect tab.count(css(".parked.stuck")) == 1
  expect tab.count(css(".parked[data-name=Cal] + .parked.stuck")) == 1
}

test "the tabs and the summary count who is boxed in at each island" {
  tab = open_tab("/")
  expect tab.texts(css(".index:has(.stuck)")) == ["Arnsay 2 boxed in", "Bruna 2 boxed in"]
  expect tab.texts(css(".run li")) == [
    "Kirkhaven 7.40 10 of 11 aboard. Left on the quay: Magnus.",
    "Arnsay 8.15 1 drives straight off. Boxed in: the nurse and the post van.",
    "Bruna 8.50 1 drives straight off. Boxed in: Erlend's tractor and the oil tanker.",
    "Calfholm 9.35 4 drive straight off.",
  ]
}

test "the sample can be worked out by hand, and is stamped clear only at the end" {
  tab = open_tab("/")
  expect stamp(tab) == "4 boxed in on the run"
  key_in(tab, "The post van", "shift+up")
  key_in(tab, "The nurse", "3 shift+up shift+up")
  key_in(tab, "The oil tanker", "shift+up")
  key_in(tab, "The feed truck", "shift+down")
  expect stamp(tab) == "1 left on the quay"
  key_in(tab, "The school bus", "shift+up shift+up shift+up")
  key_in(tab, "Magnus", "2 shift+up shift+up")
  expect stamp(tab) == "1 boxed in on the run"
  tab.press("shift+up")
  expect stamp(tab) == "Clear to sail"
}

test "all those left on the quay are counted on the stamp, and named on every page" {
  tab = open_at(plan_of([(Place.quay, car("Ann")), (port, car("Bo")), (Place.quay, car("Cy"))]))
  expect stamp(tab) == "2 left on the quay"
  expect tab.texts(css(".waiting")) == ["2 waiting"]
  expect tab.is_visible("1 of 3 aboard.") and tab.is_visible("Left on the quay: Ann and Cy.")
  turn_to(tab, "Bruna")
  expect tab.texts(css(".arrival > div")) == ["Landed earlier Bo.", "Left at Kirkhaven Ann and Cy."]
  turn_to(tab, "Wave aboard")
  expect tab.is_visible("Staying on the quay: Ann and Cy.")
  tab.click("Copy")
  expect tab.copied()
    == "At Kirkhaven:\nPort lane:\n1. Bo, for Arnsay.\nStaying on the quay: Ann and Cy."
}
