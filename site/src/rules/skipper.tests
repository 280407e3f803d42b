import ./boat { Island, Place }
import ./helpers {
  Entry, car, middle, names_in, plan_of, plan_of_visitors, plan_of_what_fits, port, starboard,
}
import ./sample
import ./unloading

test "the sample is solved with two changes of lane, and then left alone" {
  plan = improve(sample.awkward_load()) else panic("the sample can be bettered")
  expect names_in(plan, port) == "the school bus, Erlend's tractor, the feed truck"
  expect names_in(plan, middle) == "Magnus, the oil tanker, the birdwatchers, the minister"
  expect names_in(plan, starboard) == "the nurse, the post van, the vet, Mrs Flett"
  expect improve(plan) is none
}

test "a vehicle that can't fit doesn't hold up those behind it on the quay" {
  before =
    plan_of([(Place.quay, car("Giant", length: 28.1)), (Place.quay, car("Ann", length: 28.0))])
  expect explain(before, improve(before) else before)
    == "The skipper sent Ann to the middle lane, with each lane in island order. "
      + "There's no room for Giant."
}

test "she says if she only reordered the lanes, and counts the vehicles if she moved many" {
  muddled = plan_of([(port, car("Bru", island: :bruna)), (port, car("Arn"))])
  expect explain(muddled, improve(muddled) else muddled)
    == "The skipper put each lane in island order."

  waiting = plan_of(List.filled(4, (Place.quay, car("Ann"))))
  expect explain(waiting, improve(waiting) else waiting)
    == "The skipper found new places for 4 vehicles, in island order."
}

// Tries every lane for every vehicle, and returns none if they can't all go.
fn fewest_changes(bookings: [Booking], room: [Meters]) -> Int? {
  first = bookings.first() else return 0
  trailer = first.vehicle.trailer
  is_tall = first.vehicle.height > 2.1 or (trailer is some(it) and it.height > 2.1)
  var counts = List<Int>()
  for at, lane in Lane.all {
    var left = List.filled_by(3, i => room[i])
    left[at] -= first.vehicle.length
    if trailer is some(it) { left[at] -= it.length }
    if left[at] < 0.0 or (lane == :starboard and is_tall) { continue }
    rest = fewest_changes(bookings[1..], left) else continue
    counts.push(if first.place == :aboard(lane) { rest } else { rest + 1 })
  }

  counts.min()
}

fn expect_her_best(before: Plan) {
  after = improve(before) else before

  room: List<Meters> = [24.0, 28.0, 22.0]
  var sailing = before.bookings.filter(it => it.place != :quay)
  for waiting in before.queue(:quay) {
    if fewest_changes(sailing + [waiting], room) is not none { sailing.push(waiting) }
  }

  aboard = unloading.standings(after)
  expect aboard.map(it => it.booking.id).sorted() == sailing.map(it => it.id).sorted()
  expect fewest_changes(sailing, room) == sailing.count(it => after.find(it.id) != it)
  expect not aboard.any(it => it.is_boxed_in())
}

// These are long enough that a few of them make a tight fit.
type Bulky = Meters where 6.0 <= it <= 29.0
type Load = List<(Place, Island, Bulky, Bool)> where it.size <= 9

test "the skipper does as well as trying everything, and boxes nobody in" (load: Load) {
  before = plan_of_what_fits(load.map(((place, island, length, is_tall)) => {
    (place, car("Ann", island: island, length: length, height: if is_tall { 3.0 } else { 1.5 }))
  }))

  expect_her_best(before)
}

type MixedLoad = List<Entry> where it.size <= 9

test "she does as well with trailers, and with loads that only just clear" (load: MixedLoad) {
  expect_her_best(plan_of_visitors(load))
}
