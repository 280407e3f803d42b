// The morning that README.md walks through, step by step. Change the two together.
import test_tabs { open_tab }
import ./helpers/handling { dismiss_notice, key_in, turn_to, wave_on }
import ./helpers/reading {
  faded, lanes, lengths_left, next_call, note_beside, notices, stamp, ticked,
}

with test_tabs

test "the sample morning goes as README.md says" {
  set_time_limit(3m)
  tab = open_tab("/")
  expect stamp(tab) == "4 boxed in on the run"
  expect lengths_left(tab) == ["1.9 m", "5.1 m", "5.3 m"]
  expect note_beside(tab, "The nurse") == "Boxed in at Arnsay by the feed truck."
  expect note_beside(tab, "Magnus") == "Needs 10.2 m. No lane can take it as things stand."

  key_in(tab, "The nurse", "shift+up")
  expect lanes(tab)[0].starts_with("The nurse, The feed truck")
  expect note_beside(tab, "The nurse") == "" and stamp(tab) == "3 boxed in on the run"

  key_in(tab, "Magnus", "2")
  expect notices(tab) == [
    "Not moved. Magnus, with the boat trailer, would overfill the middle lane by 5.1 m "
      + "from Kirkhaven to Arnsay.",
  ]
  expect note_beside(tab, "Starboard lane") == "Too low for the boat trailer."
  dismiss_notice(tab)

  tab.click("Ask the skipper")
  expect notices(tab) == [
    "The skipper sent Magnus to the port lane, the feed truck to the middle lane and the minister "
      + "to the starboard lane, with each lane in island order.",
  ]
  expect stamp(tab) == "Clear to sail"
  expect lanes(tab) == [
    "The nurse, Magnus, Boat trailer, Erlend's tractor, Flatbed trailer",
    "The school bus, The oil tanker, The feed truck, The birdwatchers",
    "The post van, The vet, The minister, Mrs Flett, Livestock trailer",
    "",
  ]
  expect lengths_left(tab) == ["0.3 m", "0.2 m", "1.6 m"]
  dismiss_notice(tab)

  turn_to(tab, "Arnsay")
  expect note_beside(tab, "The nurse") == "Drives straight off here."
  tab.click("Leaving")
  expect faded(tab) == ["The nurse", "Magnus", "The school bus", "The post van"]
  expect note_beside(tab, "The nurse") == "Went ashore at Arnsay."

  turn_to(tab, "Wave aboard")
  expect next_call(tab) == "The nurse next, to the port lane."
  wave_on(tab, 1)
  expect ticked(tab) == ["The nurse"]
  expect next_call(tab) == "Magnus next, to the port lane."

  wave_on(tab, 9)
  expect next_call(tab) == "Mrs Flett next, to the starboard lane."
  wave_on(tab, 1)
  expect next_call(tab) == "That's the last one. Raise the ramp."
}
