import ./boat { Island, Lane, Meters, Place }
import ./helpers {
  Entry, car, joiner, middle, names_in, plan_of, plan_of_visitors, plan_of_what_fits, port,
  starboard, with_ticks,
}
import ./plans { Booking }
import ./sample
import ./skipper/notice { explain }
import ./skipper/proposals { carry_out }
import ./unloading
import ./vehicles { Vehicle }

fn after_asking(plan: Plan) -> Plan { carry_out(plan, propose(plan)) else plan }

test "the sample is solved with two changes of lane, and then left alone" {
  plan = after_asking(sample.awkward_load())
  expect names_in(plan, port) == "the school bus, Erlend's tractor, the feed truck"
  expect names_in(plan, middle) == "Magnus, the oil tanker, the birdwatchers, the minister"
  expect names_in(plan, starboard) == "the nurse, the post van, the vet, Mrs Flett"
  expect carry_out(plan, propose(plan)) is none
}

test "a vehicle that can't fit doesn't hold up those behind it on the quay" {
  before =
    plan_of([(Place.quay, car("Giant", length: 28.1)), (Place.quay, car("Ann", length: 28.0))])
  expect explain(before, after_asking(before))
    == "The skipper sent Ann to the middle lane, with each lane in island order. "
      + "There's no room for Giant."
}

test "she says if she only reordered the lanes, and counts the vehicles if she moved many" {
  muddled = plan_of([(port, car("Bru", island: :bruna)), (port, car("Arn"))])
  expect explain(muddled, after_asking(muddled)) == "The skipper put each lane in island order."

  waiting = plan_of(List.filled(4, (Place.quay, car("Ann"))))
  expect explain(waiting, after_asking(waiting))
    == "The skipper found new places for 4 vehicles, in island order."
}

test "she says how many are still boxed in, and then speaks of no island order" {
  (cal, bru, arn) = (car("Cal", island: :calfholm), car("Bru", island: :bruna), car("Arn"))
  full = [(middle, car("Di", length: 28.0)), (starboard, car("Ed", length: 22.0)), (port, cal)]
  cases: List<(List<(Place, Vehicle)>, Text)> = [
    ([(port, arn)], "would leave it as it is. 1 is"),
    ([(port, bru), (port, arn)], "reordered those still to board. 2 are"),
    ([(Place.quay, arn)], "sent Arn to the port lane. 1 is"),
    (List.filled(4, (Place.quay, arn)), "found new places for 4 vehicles. 4 are"),
  ]

  for (rest, said) in cases {
    before = with_ticks(plan_of(full + rest), [1, 1, 1])
    expect explain(before, after_asking(before)) == "The skipper {said} still boxed in."
  }
}

test "she names at most three who are left behind, and tells no room from too late" {
  (giants, late, said) = each(
    (3, 0, "There's no room for Gil, Gil and Gil."),
    (5, 0, "There's no room for Gil, Gil, Gil and 2 more."),
    (0, 4, "The boat has left without Lee, Lee, Lee and 1 more."),
    (2, 2, "There's no room for Gil and Gil. The boat has left without Lee and 1 more."),
    (4, 2, "There's no room for Gil, Gil, Gil and 1 more. The boat has left without 2 more."),
  )
  var plan = with_ticks(plan_of([(port, joiner("Ann", :arnsay))]), [1, 0, 0])
  for _ in 0..late { _ = plan.book(car("Lee")) }
  for _ in 0..giants { _ = plan.book(joiner("Gil", :arnsay, length: 28.1)) }
  expect explain(plan, after_asking(plan)) == "The skipper would leave it as it is. {said}"
}

test "if she stopped short she says so, and doesn't say that there's no room" {
  plan = plan_of([(Place.quay, car("Ann"))])
  expect explain(plan, plan, stopped_short: true)
    == "The skipper would leave it as it is. She found no room for Ann. "
      + "She stopped short of trying everything, so it may not be the best."
}

// Tries every lane for every vehicle that isn't waved. Returns the fewest boxed in and then the
// fewest changes of lane, or none if they can't all go.
fn fewest(bookings: [Booking], room: [Meters], waved: [Booking]) -> (Int, Int)? {
  first = bookings.first() else return (0, 0)
  trailer = first.vehicle.trailer
  is_tall = first.vehicle.height > 2.1 or (trailer is some(it) and it.height > 2.1)
  ahead = waved[..waved.find(first) else waved.size]
  var counts = List<(Int, Int)>()
  for at, lane in Lane.all {
    is_change = first.place != :aboard(lane)
    if is_change and waved.has(first) { continue }
    var left = List.filled_by(3, i => room[i])
    left[at] -= first.vehicle.length
    if trailer is some(it) { left[at] -= it.length }
    if left[at] < 0.0 or (lane == :starboard and is_tall) { continue }
    var count = fewest(bookings[1..], left, waved) else continue
    if ahead.any(
      it => it.place == :aboard(lane) and Int(it.vehicle.island) > Int(first.vehicle.island)
    ) {
      count.0 += 1
    }

    if is_change { count.1 += 1 }
    counts.push(count)
  }

  counts.min()
}

fn expect_her_best(before: Plan) {
  after = after_asking(before)

  room: List<Meters> = [24.0, 28.0, 22.0]
  waved = before.bookings.filter(it => before.ticks.has(it.id))
  var sailing = before.bookings.filter(it => it.place != :quay)
  for waiting in before.queue(:quay) {
    if fewest(sailing + [waiting], room, waved) is not none { sailing.push(waiting) }
  }

  aboard = unloading.standings(after)
  stuck = aboard.count(it => it.is_boxed_in())
  expect aboard.map(it => it.booking.id).sorted() == sailing.map(it => it.id).sorted()
  expect fewest(sailing, room, waved) == (stuck, sailing.count(it => after.find(it.id) != it))
  expect stuck == 0 or not waved.is_empty()

  expect after.ticks == before.ticks
  for lane in Lane.all {
    (fixed, queue) = (waved.filter(it => it.place == :aboard(lane)), after.queue(:aboard(lane)))
    expect queue == fixed + queue[fixed.size..].sorted_by(it => Int(it.vehicle.island))
  }

  notice = explain(before, after)
  if stuck == 0 {
    expect not notice.contains("boxed in")
  } else {
    expect notice.contains(" {stuck.with_noun("is", "are")} still boxed in.")
    expect not notice.contains("island order")
  }
}

// These are long enough that a few of them make a tight fit.
type Bulky = Meters where 6.0 <= it <= 29.0
type Load = List<(Place, Island, Bulky, Bool)> where it.size <= 9

test "the skipper does as well as trying everything, and boxes nobody in" (load: Load) {
  before = plan_of_what_fits(load.map(((place, island, length, is_tall)) => {
    (place, car("Ann", island: island, length: length, height: if is_tall { 3.0 } else { 1.5 }))
  }))

  expect_her_best(before)
}

type MixedLoad = List<Entry> where it.size <= 9

test "she does as well with trailers, and with loads that only just clear" (load: MixedLoad) {
  expect_her_best(plan_of_visitors(load))
}

type Few = Int where 0 <= it <= 2

test "she does as well around those who are aboard" (load: MixedLoad, waved: (Few, Few, Few)) {
  expect_her_best(with_ticks(plan_of_visitors(load), [waved.0, waved.1, waved.2]))
}

test "she does as well however much of the sample is aboard" {
  expect_her_best(with_ticks(sample.awkward_load(), [each(0..=3), each(0..=4), each(0..=3)]))
}
