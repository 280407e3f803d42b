// The outline, read from the top as the order in which to wave people aboard.
import json { Json }
import ./boat { Lane, Place }
import ./plans { Booking, Plan }
import ./vehicles { Vehicle }
import ./words

pub fn order(plan: Plan) -> List<Booking> {
  // Everyone who has a place on deck is called, and nobody on the quay is.
  claim every it in plan.bookings { result.has(it) == (it.place != :quay) }

  // Nobody is called twice, and there are no other calls.
  claim is_permutation(result, plan.bookings.filter(it => it.place != :quay))

  // Each drives as far forward as it can, so the lanes end up just as they were planned.
  claim every lane in Lane.all {
    result.filter(it => it.place == :aboard(lane))
      == plan.bookings.filter(it => it.place == :aboard(lane))
  }

  plan.queue(:aboard(:port)) + plan.queue(:aboard(:middle)) + plan.queue(:aboard(:starboard))
}

// A vehicle that has been waved aboard, and the lane that it was sent to.
pub data Tick { id: Int, place: Place }
pub Tick is Json

pub fn tick_for(booking: Booking) -> Tick { Tick { id: booking.id, place: booking.place } }

spec fn is_ticked(calls: [Booking], ticks: [Tick], at: Int) -> Bool {
  (some(booking), some(tick)) = (calls.get(at), ticks.get(at)) else return false
  tick.id == booking.id and tick.place == booking.place
}

// If the plan is changed during boarding, the ticks only count up to the first difference.
pub fn count_waved(calls: [Booking], ticks: [Tick]) -> Size {
  claim result <= calls.size and every at in 0..result { is_ticked(calls, ticks, at) }
  claim not is_ticked(calls, ticks, result)

  for at, booking in calls {
    if ticks.get(at) != tick_for(booking) { return at }
  }

  calls.size
}

fn is_on_deck(plan: Plan, id: Int) -> Bool {
  plan.bookings.any(it => it.id == id and it.place != :quay)
}

// The ticks that are left once the mate has changed the plan. Going to the quay doesn't rub a tick
// out, so that Undo can bring it back. Being given a place again does.
pub fn ticks_kept(ticks: [Tick], before: Plan, after: Plan) -> List<Tick> {
  // Nobody comes from the quay with a tick.
  claim every waiting in before.queue(:quay) {
    every it in after.bookings {
      if it.id == waiting.id and it.place != :quay { not result.has(tick_for(it)) }
    }
  }

  // No tick is made up, and they're only rubbed out from a newcomer's onward.
  claim result.size <= ticks.size and result == ticks[..result.size]
  claim if ticks.get(result.size) is some(first_lost) {
    is_on_deck(after, first_lost.id) and not is_on_deck(before, first_lost.id)
  }

  newcomer = ticks.find_where(it => is_on_deck(after, it.id) and not is_on_deck(before, it.id))
  ticks[..newcomer else ticks.size]
}

pub fn call(vehicle: Vehicle) -> Text {
  name = words.capitalized(vehicle.name)
  if vehicle.trailer is some(trailer) { "{name}, with the {trailer.kind.title}" } else { name }
}

// The whole order as plain text, to be spoken or sent to the ramp.
pub fn script(plan: Plan) -> Text {
  var lines = List<Text>()
  calls = order(plan)
  for at, booking in calls {
    if calls.get(at - 1)?.place != booking.place {
      lines.push("{words.place_title(booking.place)}:")
    }

    lines.push("{at + 1}. {call(booking.vehicle)}, for {booking.vehicle.island.title}.")
  }

  waiting = plan.queue(:quay)
  if not waiting.is_empty() { lines.push("Staying on the quay: {words.names(waiting)}.") }
  lines.join("\n")
}
