// What an island's tab shows, as the boat arrives and as she leaves.
import test_tabs { css, open_tab }
import ../rules/helpers { car, plan_of, port }
import ./helpers/handling { turn_to }
import ./helpers/opening { doctor, open_at, open_with }
import ./helpers/reading { note_beside }

with test_tabs

test "choosing a port fades those who are already ashore, with their trailers" {
  tab = open_tab("/")
  faded_lines = css(".line.ashore .name")
  turn_to(tab, "Arnsay")
  expect tab.texts(faded_lines) == ["Magnus", "Boat trailer"]
  turn_to(tab, "Bruna")
  expect tab.texts(faded_lines)
    == ["The nurse", "The school bus", "The post van", "Magnus", "Boat trailer"]
  turn_to(tab, "Calfholm")
  expect tab.texts(css(".line:not(.ashore, .heading) .name"))
    == ["The feed truck", "The birdwatchers", "The minister", "Mrs Flett", "Livestock trailer"]
  turn_to(tab, "Kirkhaven")
  expect tab.count(faded_lines) == 0
}

test "an island's page accounts for every vehicle" {
  tab = open_tab("/")
  turn_to(tab, "Bruna")
  expect tab.texts(css(".arrival > div")) == [
    "Boxed in Erlend's tractor, behind the feed truck in the port lane. "
      + "The oil tanker, behind the birdwatchers in the middle lane.",
    "Driving straight off The vet.",
    "Staying aboard The feed truck, the birdwatchers, the minister and Mrs Flett.",
    "Landed earlier The nurse, the school bus and the post van.",
    "Left at Kirkhaven Magnus.",
  ]
}

test "at an island, the margin leaves out what is over and done with" {
  tab = open_tab("/")
  turn_to(tab, "Bruna")
  expect note_beside(tab, "The nurse") == "Went ashore at Arnsay."
  expect note_beside(tab, "The vet") == "Drives straight off here."
  expect note_beside(tab, "The feed truck")
    == "Stays on to Calfholm, but ahead of Erlend's tractor."
  expect note_beside(tab, "Erlend's tractor") == "Boxed in at Bruna by the feed truck."
  expect note_beside(tab, "Starboard lane") == "Low side deck: 2.1 m headroom."
}

test "an island's page names all who are in the way, and marks nobody who is stuck further on" {
  tab = open_at(plan_of([
    (port, car("Cal", island: :calfholm)),
    (port, car("Cath", island: :calfholm)),
    (port, car("Bru", island: :bruna)),
    (port, car("Arn", island: :arnsay)),
  ]))

  turn_to(tab, "Arnsay")
  expect tab.texts(css(".arrival > div")) == [
    "Boxed in Arn, behind Cal, Cath and Bru in the port lane.",
    "Staying aboard Cal, Cath and Bru.",
  ]
  expect note_beside(tab, "Arn") == "Boxed in at Arnsay by Cal and 2 more."
  expect tab.texts(css(".parked.stuck text")) == ["Arn"]
}

test "an island's heading says when the boat arrives, or where she leaves for" {
  tab = open_tab("/")
  heading = css(".right hgroup > *")
  turn_to(tab, "Arnsay")
  expect tab.texts(heading) == ["At Arnsay", "As the ramp goes down at 8.15"]
  tab.click("Leaving")
  expect tab.texts(heading) == ["At Arnsay", "As the boat leaves for Bruna"]
  turn_to(tab, "Calfholm")
  expect tab.texts(heading) == ["At Calfholm", "As the ramp goes down at 9.35"]
}

test "on leaving, those who have just driven off say so, and nobody is ahead of them" {
  tab = open_with([doctor])
  turn_to(tab, "Arnsay")
  tab.click("Leaving")
  for name in ["The nurse", "The school bus", "The post van"] {
    expect note_beside(tab, name) == "Went ashore at Arnsay."
  }

  expect note_beside(tab, "The feed truck")
    == "Stays on to Calfholm, but ahead of Erlend's tractor."
  expect note_beside(tab, "The vet") == ""
  tab.click("Arriving")
  expect note_beside(tab, "The nurse") == "Boxed in at Arnsay by the feed truck."

  turn_to(tab, "Bruna")
  tab.click("Leaving")
  expect tab.texts(css(".line:not(.ashore, .heading) .name"))
    == ["The feed truck", "The birdwatchers", "The minister", "Mrs Flett", "Livestock trailer"]
  expect note_beside(tab, "The oil tanker") == "Went ashore at Bruna."
  expect note_beside(tab, "The feed truck") == ""
}

test "an island's tab stays chosen on Leaving, and a tap on it doesn't turn back to Arriving" {
  tab = open_tab("/")
  turn_to(tab, "Bruna")
  tab.click("Leaving")
  expect tab.is_focused("Leaving")
  turn_to(tab, "Bruna")
  expect tab.texts(css("[role=tab][aria-selected=true]")) == ["Bruna 2 boxed in"]
  expect tab.texts(css(".segmented [aria-pressed=true]")) == ["Leaving"]
  turn_to(tab, "Arnsay")
  expect tab.texts(css(".segmented [aria-pressed=true]")) == ["Arriving"]
}
