// "Ask the skipper". The tests in rules/ check that her deck is the best.
import test_tabs { open_tab }
import ../rules/boat { Island, Meters, Place, Port }
import ../rules/helpers { car, joiner, ordinary_load, plan_of }
import ../rules/vehicles { Vehicle }
import ./helpers/handling { click_each, key_in, turn_to }
import ./helpers/opening { at_the_ramp, open_at, open_with }
import ./helpers/reading {
  lanes, lengths_left, next_call, note_beside, notices, sample_lanes, stamp, ticked,
}

with test_tabs

test "the skipper sorts the deck in one step, however often she's asked" {
  tab = open_tab("/")
  tab.double_click("Ask the skipper")
  expect stamp(tab) == "Clear to sail"
  expect lengths_left(tab) == ["0.0 m", "0.7 m", "1.4 m"]
  expect notices(tab).has("The skipper would leave it as it is.")
  tab.click("Undo")
  expect lanes(tab) == sample_lanes
}

test "the skipper's notice says whom she sent where" {
  tab = open_tab("/")
  tab.click("Ask the skipper")
  expect notices(tab) == [
    "The skipper sent the nurse to the starboard lane, the school bus to the port lane and Magnus "
      + "to the middle lane, with each lane in island order.",
  ]
}

test "the skipper works around those who are aboard, and the nurse stays boxed in" {
  tab = at_the_ramp(waved: 2)
  click_each(tab, ["Kirkhaven", "Ask the skipper", "Wave aboard"])
  expect lanes(tab) == [
    "The feed truck, The nurse, The birdwatchers",
    "The school bus, Erlend's tractor, Flatbed trailer, The oil tanker, The minister",
    "The post van, The vet, Mrs Flett, Livestock trailer",
    "Magnus, Boat trailer",
  ]
  expect lengths_left(tab) == ["5.5 m", "1.5 m", "5.3 m"]
  expect stamp(tab) == "1 boxed in on the run"
  expect ticked(tab) == ["The feed truck", "The nurse"]
  expect next_call(tab) == "The birdwatchers next, to the port lane."
  expect notices(tab) == [
    "The skipper sent Erlend's tractor to the middle lane and the birdwatchers to the port lane. "
      + "1 is still boxed in. There's no room for Magnus.",
  ]
}

test "she takes Magnus even if that boxes two in, and does better once the truck has backed off" {
  tab = at_the_ramp(waved: 1)
  click_each(tab, ["Kirkhaven", "Ask the skipper"])
  expect lanes(tab)[0] == "The feed truck, The school bus, Erlend's tractor, Flatbed trailer"
  expect lanes(tab)[1].starts_with("Magnus") and lanes(tab)[2].contains("The nurse")
  expect lengths_left(tab) == ["0.0 m", "0.7 m", "1.4 m"]
  expect stamp(tab) == "2 boxed in on the run"
  click_each(tab, ["Wave aboard", "Back one", "Kirkhaven", "Ask the skipper"])
  expect lanes(tab)[0] == "The school bus, Erlend's tractor, Flatbed trailer, The feed truck"
  expect stamp(tab) == "Clear to sail"
}

test "a joiner can be boxed in, and the skipper finds him a lane where he isn't" {
  tab = open_with([joiner("the teacher", :arnsay, island: :bruna)])
  key_in(tab, "The teacher", "3")
  expect note_beside(tab, "The teacher") == "Boxed in at Bruna by Mrs Flett."
  expect stamp(tab) == "5 boxed in on the run"
  tab.click("Ask the skipper")
  expect ["The nurse, Magnus, Boat trailer", "Magnus, Boat trailer, The nurse"].any(
    it => lanes(tab)[0] == "{it}, Erlend's tractor, Flatbed trailer, The teacher"
  )
  expect lengths_left(tab) == ["0.3 m", "0.2 m", "1.6 m"]
  expect stamp(tab) == "Clear to sail"
}

test "the skipper loads at Kirkhaven so that a long truck has room at Arnsay" {
  tab = open_with([
    car("the new truck", island: :calfholm, length: 15.0, height: 3.5, boards_at: :arnsay),
  ])
  tab.click("Ask the skipper")
  expect stamp(tab) == "Clear to sail"
  expect ["The school bus, Magnus, Boat trailer", "Magnus, Boat trailer, The school bus"].any(
    it => lanes(tab)[0] == "{it}, The oil tanker, The new truck"
  )
  expect lengths_left(tab) == ["0.6 m", "0.1 m", "1.4 m"]
  turn_to(tab, "Arnsay")
  tab.click("Leaving")
  expect lengths_left(tab) == ["1.6 m", "0.1 m", "10.2 m"]
}

test "with 40 ordinary bookings, her notice is short" {
  tab = open_at(ordinary_load(1, 40))
  tab.click("Ask the skipper")
  left = lanes(tab)[3].split_text(", ").list().filter(it => it != "Flatbed trailer")
  expect notices(tab)[0].ends_with("no room for {left[..3].join(", ")} and {left.size - 3} more.")
}

// All of these cross from Arnsay to Bruna, and they come to 73.8 m of the 74. But each is a
// multiple of 0.9 m, so the lanes can only take 72.9, and it would take her too long to find that
// out.
test "she says so when she stops short" {
  var load = List<(Place, Vehicle)>()
  for from in [Port.kirkhaven, Port.arnsay] {
    for to in [Island.bruna, Island.calfholm] {
      for units in 2..=6 {
        load.push((Place.quay, joiner("Ann", from, island: to, length: Meters.units(9 * units))))
      }
    }
  }

  tab = open_at(plan_of(load + [(Place.quay, joiner("Bo", :arnsay, length: 1.8))]))
  tab.click("Ask the skipper")
  expect notices(tab)[0].ends_with(
    "She found no room for Bo. She stopped short of trying everything, so it may not be the best."
  )
}
