// Ticking vehicles off as they are waved aboard, and what follows from a tick.
part of plans

// Nobody has a tick while a vehicle that has a lane and boards at an earlier port has none.
pub proof fn nobody_is_sailed_without(plan: Plan, waved: Booking, other: Booking) {
  require plan.bookings.has(waved), plan.bookings.has(other), plan.ticks.has(waved.id)
  claim if other.place != :quay and other.vehicle.boards_at.call < waved.vehicle.boards_at.call {
    plan.ticks.has(other.id)
  }
}

spec fn stands_ahead(plan: Plan, id: Int, other_id: Int) -> Bool {
  any at, other in plan.bookings {
    other.id == other_id
      and any it in plan.bookings[..at] { it.id == id and it.place == other.place }
  }
}

// This is what `keeps_waved` means on the real deck. A waved vehicle has ahead of it just those
// that it had before, and they all drove aboard before it did.
pub proof fn stays_where_it_stands(before: Plan, after: Plan, waved: Int, other: Int) {
  require keeps_waved(before, after), before.ticks.has(waved)
  claim stands_ahead(after, other, waved) == stands_ahead(before, other, waved)
  claim if stands_ahead(after, other, waved) {
    any turn, id in after.ticks { id == waved and after.ticks[..turn].has(other) }
  }
}

// Ticks a vehicle off, if it's the first in its lane that has no tick and the earlier ports are
// done. It may not be its turn, if another tab has only just written in the book.
pub fn Plan.wave_on(edit self, id: Int) {
  spec is_its_turn = any at, it in old @bookings {
    it.id == id
      and it.place != :quay
      and not (old @ticks).has(id)
      and every ahead in (old @bookings)[..at] {
        ahead.place != it.place or (old @ticks).has(ahead.id)
      }
      and every other in old @bookings {
        is_earlier = other.vehicle.boards_at.call < it.vehicle.boards_at.call
        if other.place != :quay and is_earlier { (old @ticks).has(other.id) }
      }
  }

  claim if is_its_turn { @ticks == old @ticks + [id] } else { @ticks == old @ticks }
  claim @bookings == old @bookings

  booking = @find(id) else return
  if @bookings.any(it => it.place != :quay and it.boards_before(booking) and not @is_waved(it.id)) {
    return
  }

  place = booking.place
  first = @bookings.first_where(it => it.place == place and not @is_waved(it.id))
  if place != :quay and first?.id == id { @ticks.push(id) }
}

// Takes back the tick that was given most recently.
pub fn Plan.back_one(edit self) {
  claim @ticks == (old @ticks)[..max(old @ticks.size - 1, 0)] and @bookings == old @bookings

  _ = @ticks.pop()
}

pub fn Plan.rub_out_ticks(edit self) {
  claim @ticks.is_empty() and @bookings == old @bookings

  @ticks.clear()
}
