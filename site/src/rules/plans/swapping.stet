// Swapping two vehicles.
part of plans

// The bookings as they would be once two of them had each taken the other's position.
spec fn exchanged(bookings: [Booking], first: Booking, second: Booking) -> [Booking] {
  bookings.map(it => {
    if it.id == first.id {
      Booking { ..second, place: first.place }
    } else if it.id == second.id {
      Booking { ..first, place: second.place }
    } else {
      it
    }
  })
}

// The reasons come in the same order as for a move. Where both vehicles have one of a kind, it's
// put down to the first.
spec fn is_why_not_exchanged(
  refusal: Refusal?,
  plan: Plan,
  first: Booking,
  second: Booking,
) -> Bool {
  after = exchanged(plan.bookings, first, second)
  first_moved = Booking { ..first, place: second.place }
  second_moved = Booking { ..second, place: first.place }
  if comes_too_late(plan, first_moved) {
    refusal == Refusal.boat_has_left(first.vehicle.boards_at)
  } else if comes_too_late(plan, second_moved) {
    refusal == Refusal.of_the_other(second, :boat_has_left(second.vehicle.boards_at))
  } else if plan.ticks.has(first.id) {
    refusal == Refusal.waved(first)
  } else if plan.ticks.has(second.id) {
    refusal == Refusal.waved(second)
  } else if not would_fit(after, first.id, first.vehicle, second.place) {
    refusal is some(why) and is_true_reason(why, after, first_moved)
  } else if not would_fit(after, second.id, second.vehicle, first.place) {
    refusal is some(:of_the_other(it, why))
      and it == second
      and is_true_reason(why, after, second_moved)
  } else {
    refusal is none
  }
}

// The order of ports is only the reason if there's no other.
spec fn is_why_not_swapped(refusal: Refusal?, plan: Plan, first: Booking, second: Booking) -> Bool {
  is_in_order = stand_by_port(exchanged(plan.bookings, first, second))
  if is_why_not_exchanged(none, plan, first, second) and not is_in_order {
    refusal == Refusal.out_of_order or refusal == Refusal.of_the_other(second, :out_of_order)
  } else {
    is_why_not_exchanged(refusal, plan, first, second)
  }
}

// Says why a vehicle wouldn't fit where `leaver` stands, once that has gone, or none if it would.
fn Plan.refusal_to_replace(self, leaver: Booking, comer: Booking) -> Refusal? {
  proved require @bookings.has(leaver) and @bookings.has(comer)
  spec after = exchanged(@bookings, comer, leaver)
  claim (result is none) == would_fit(after, comer.id, comer.vehicle, leaver.place)
  claim if result is some(refusal) {
    is_true_reason(refusal, after, Booking { ..comer, place: leaver.place })
  }

  proof meets_the_others(self, comer, leaver)
  if comer.place == leaver.place { return none }
  @refusal(leaver, Booking { ..leaver, vehicle: comer.vehicle })
}

// Says why either of two vehicles can't go to the other's place, or none if both can.
fn Plan.refusal_to_exchange(self, first: Booking, second: Booking) -> Refusal? {
  proved require @bookings.has(first) and @bookings.has(second)
  claim is_why_not_exchanged(result, self, first, second)

  proof exchanges_either_way(@bookings, first, second)
  if @is_too_late(first, second.place) { return :boat_has_left(first.vehicle.boards_at) }
  if @is_too_late(second, first.place) {
    return :of_the_other(second, :boat_has_left(second.vehicle.boards_at))
  }

  if @is_waved(first.id) { return :waved(first) }
  if @is_waved(second.id) { return :waved(second) }
  if @refusal_to_replace(second, first) is some(refusal) { return refusal }
  :of_the_other(second, try @refusal_to_replace(first, second))
}

// Whether one of the bookings is in a lane, behind one who boards later or ahead of one who boards
// earlier.
fn is_out_of_order(bookings: [Booking], at: Size) -> Bool {
  require at < bookings.size

  booking = bookings[at]
  if booking.place == :quay { return false }
  bookings[..at].any(it => it.place == booking.place and booking.boards_before(it))
    or bookings[at + 1..].any(it => it.place == booking.place and it.boards_before(booking))
}

// Each of two vehicles takes the other's position, in a lane or in the quay's queue.
pub fn Plan.swap(edit self, id: Int, other_id: Int) {
  // A swap moves both vehicles or neither, and each arrives whole just where the other was.
  claim if fails { identical(self, old self) }
  claim every first in old @bookings {
    every second in old @bookings {
      if succeeds and first.id == id and second.id == other_id {
        @bookings == exchanged(old @bookings, first, second)
      }
    }
  }

  // Everyone else has the same place and the same order.
  claim @bookings.filter(it => it.id != id and it.id != other_id)
    == (old @bookings).filter(it => it.id != id and it.id != other_id)

  // It's refused just when there's a reason, and gives the right one.
  spec are_booked =
    (old @bookings).any(it => it.id == id) and (old @bookings).any(it => it.id == other_id)
  claim are_booked or fails Refusal.not_booked
  claim every first in old @bookings {
    every second in old @bookings {
      if first.id == id and second.id == other_id {
        if fails refusal {
          is_why_not_swapped(refusal, old self, first, second)
        } else {
          is_why_not_swapped(none, old self, first, second)
        }
      }
    }
  }

  at = @position_of(id) else fail Refusal.not_booked
  other_at = @position_of(other_id) else fail Refusal.not_booked
  (first, second) = (@bookings[at], @bookings[other_at])
  if @refusal_to_exchange(first, second) is some(refusal) { fail refusal }

  var swapped = copy @bookings
  swapped[at] = Booking { ..second, place: first.place }
  swapped[other_at] = Booking { ..first, place: second.place }
  prove swapped == exchanged(@bookings, first, second)
  if is_out_of_order(swapped, other_at) { fail Refusal.out_of_order }
  if is_out_of_order(swapped, at) { fail Refusal.of_the_other(second, :out_of_order) }
  proof meets_the_others(self, first, second)
  proof meets_the_others(self, second, first)
  proof leaves_the_rest(@bookings, first, second)
  @bookings = swapped
}
