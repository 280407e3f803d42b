import ./boat { Island, Place }
import ./helpers { car, middle, names_in, plan_of, plan_of_what_fits, port, starboard }
import ./sample
import ./unloading

test "the sample is solved with two changes of lane, and then left alone" {
  plan = improve(sample.awkward_load()) else panic("the sample can be bettered")
  expect names_in(plan, port) == "the school bus, Erlend's tractor, the feed truck"
  expect names_in(plan, middle) == "Magnus, the oil tanker, the birdwatchers, the minister"
  expect names_in(plan, starboard) == "the nurse, the post van, the vet, Mrs Flett"
  expect improve(plan) is none
}

test "a vehicle that can't fit doesn't hold up those behind it on the quay" {
  before =
    plan_of([(Place.quay, car("Giant", length: 28.1)), (Place.quay, car("Ann", length: 28.0))])
  expect explain(before, improve(before) else before)
    == "The skipper sent Ann to the middle lane, with each lane in island order. "
      + "There's no room for Giant."
}

// Tries every lane for every vehicle, and returns none if they can't all go.
fn fewest_changes(bookings: [Booking], room: [Meters]) -> Int? {
  first = bookings.first() else return 0
  var counts = List<Int>()
  for at, lane in Lane.all {
    var left = List.filled_by(3, i => room[i])
    left[at] -= first.vehicle.length
    if left[at] < 0.0 or (lane == :starboard and first.vehicle.height > 2.1) { continue }
    rest = fewest_changes(bookings[1..], left) else continue
    counts.push(if first.place == :aboard(lane) { rest } else { rest + 1 })
  }

  counts.min()
}

// These are long enough that a few of them make a tight fit.
type Bulky = Meters where 6.0 <= it <= 29.0
type Load = List<(Place, Island, Bulky, Bool)> where it.size <= 9

test "the skipper does as well as trying everything, and boxes nobody in" (load: Load) {
  before = plan_of_what_fits(load.map(((place, island, length, is_tall)) => {
    (place, car("Ann", island: island, length: length, height: if is_tall { 3.0 } else { 1.5 }))
  }))

  after = improve(before) else before

  room: List<Meters> = [24.0, 28.0, 22.0]
  var sailing = before.bookings.filter(it => it.place != :quay)
  for waiting in before.queue(:quay) {
    if fewest_changes(sailing + [waiting], room) is not none { sailing.push(waiting) }
  }

  aboard = unloading.standings(after)
  expect aboard.map(it => it.booking.id).sorted() == sailing.map(it => it.id).sorted()
  expect fewest_changes(sailing, room) == sailing.count(it => after.find(it.id) != it)
  expect not aboard.any(it => it.is_boxed_in())
}
