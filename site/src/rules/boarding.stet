// The outline, read from the top at each port, as the order in which to wave people aboard.
import ./boat { Lane, Place, Port }
import ./plans { Booking, Plan }
import ./vehicles { Vehicle }
import ./words

part proofs/boarding

spec fn rank(booking: Booking) -> Int {
  :aboard(lane) = booking.place else return 0
  booking.vehicle.boards_at.call * 3 + Int(lane)
}

fn calls_at(plan: Plan, port: Port) -> List<Booking> {
  claim result == all_boarders(plan.bookings, port)

  Lane.all.flat_map(
    lane => plan.bookings.filter(it => it.place == :aboard(lane) and it.vehicle.boards_at == port)
  )
}

pub fn order(plan: Plan) -> List<Booking> {
  // Everyone who has a place on deck is called, and nobody on the quay is.
  claim every it in plan.bookings { result.has(it) == (it.place != :quay) }

  // Nobody is called twice, and there are no other calls.
  claim is_permutation(result, plan.bookings.filter(it => it.place != :quay))

  // It goes port by port, and then lane by lane.
  claim every later in 0..result.size {
    every earlier in 0..later { rank(result[earlier]) <= rank(result[later]) }
  }

  // Each drives as far forward as it can, so the lanes end up just as they were planned.
  claim every lane in Lane.all {
    result.filter(it => it.place == :aboard(lane))
      == plan.bookings.filter(it => it.place == :aboard(lane))
  }

  calls = calls_at(plan, :kirkhaven) + calls_at(plan, :arnsay) + calls_at(plan, :bruna)
  prove every lane in Lane.all {
    calls.filter(it => it.place == :aboard(lane))
      == plan.bookings.filter(it => it.place == :aboard(lane))
  } by {
    keeps_the_lane(plan.bookings, calls, lane)
  }

  calls
}

pub fn next_call(plan: Plan) -> Booking? {
  // Nobody who is aboard is called again, and the ramp isn't raised on anyone who has a place.
  claim if result is some(it) {
    plan.bookings.has(it) and it.place != :quay and not plan.ticks.has(it.id)
  }

  claim (result is none)
    == (every it in plan.bookings { it.place == :quay or plan.ticks.has(it.id) })

  // It's the first in the boarding order that has no tick.
  spec calls = order(plan)
  claim if result is some(next) {
    any at, it in calls {
      it == next and calls[..at].all(earlier => plan.ticks.has(earlier.id))
    }
  }

  order(plan).first_where(it => not plan.is_waved(it.id))
}

// Whether the last at a port has been waved on, and the boat has to sail before the next can be.
pub fn is_between_ports(plan: Plan) -> Bool {
  next = next_call(plan) else return false
  not plan.ticks.is_empty()
    and plan.bookings.all(it => it.boards_before(next) or not plan.is_waved(it.id))
}

pub fn call(vehicle: Vehicle) -> Text {
  name = words.capitalized(vehicle.name)
  if vehicle.trailer is some(trailer) { "{name}, with the {trailer.kind.title}" } else { name }
}

// The whole order as plain text, to be spoken or sent to the ramp.
pub fn script(plan: Plan) -> Text { Port.all.flat_map(port => script_at(plan, port)).join("\n") }

fn script_at(plan: Plan, port: Port) -> List<Text> {
  var lines = List<Text>(), place = Place.quay
  for at, booking in order(plan) {
    if booking.vehicle.boards_at != port { continue }
    if booking.place != place { lines.push("{words.place_title(booking.place)}:") }
    place = booking.place
    lines.push("{at + 1}. {call(booking.vehicle)}, for {booking.vehicle.island.title}.")
  }

  waiting = plan.left_at(port)
  if not waiting.is_empty() { lines.push("Staying on the quay: {words.names(waiting)}.") }
  if not lines.is_empty() { lines.insert(0, "At {port.title}:") }
  lines
}
