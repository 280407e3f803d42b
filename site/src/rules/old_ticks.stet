// Ticks as an older version of the page saved them, apart from the plan. Today's are `Plan.ticks`.
import json { Json }
import ./boarding
import ./boat { Place }
import ./plans { Booking, Plan }

pub data OldTick { id: Int, place: Place }
pub OldTick is Json

fn tick_for(booking: Booking) -> OldTick { OldTick { id: booking.id, place: booking.place } }

spec fn is_ticked(calls: [Booking], ticks: [OldTick], at: Int) -> Bool {
  (some(booking), some(tick)) = (calls.get(at), ticks.get(at)) else return false
  tick.id == booking.id and tick.place == booking.place
}

// An older book only showed its ticks up to the first that differed from the calls.
pub fn count_waved(calls: [Booking], ticks: [OldTick]) -> Size {
  claim result <= calls.size and every at in 0..result { is_ticked(calls, ticks, at) }
  claim not is_ticked(calls, ticks, result)

  for at, booking in calls {
    if ticks.get(at) != tick_for(booking) { return at }
  }

  calls.size
}

// Gives a plan from an older book the ticks that the book showed.
pub fn adopt(edit plan: Plan, ticks: [OldTick]) {
  claim plan.bookings == old plan.bookings
  claim if not (old plan.ticks).is_empty() { identical(plan, old plan) }

  if not plan.ticks.is_empty() { return }
  calls = boarding.order(plan)
  for booking in calls[..count_waved(calls, ticks)] { plan.wave_on(booking.id) }
}
