// Swapping two vehicles.
part of plans

// Why one of the two can't take the other's position.
pub type Hindrance = boat_has_left(Port) | misfit(Misfit) | out_of_order

// The first vehicle is the one that the swap was asked for, and the second is the one it's to be
// swapped with. `waved` has whichever of them is aboard.
pub type SwapRefusal = not_booked | waved(Booking) | first(Hindrance) | second(Booking, Hindrance)

// The bookings as they would be once two of them had each taken the other's position.
spec fn exchanged(bookings: [Booking], first: Booking, second: Booking) -> [Booking] {
  bookings.map(it => {
    if it.id == first.id {
      Booking { ..second, place: first.place }
    } else if it.id == second.id {
      Booking { ..first, place: second.place }
    } else {
      it
    }
  })
}

// The reasons come in the same order as for a move, and the order of ports comes last. Where both
// vehicles are late, waved or too big, it's put down to the first.
spec fn is_why_not_swapped(
  refusal: SwapRefusal?,
  plan: Plan,
  first: Booking,
  second: Booking,
) -> Bool {
  after = exchanged(plan.bookings, first, second)
  first_moved = Booking { ..first, place: second.place }
  second_moved = Booking { ..second, place: first.place }
  if comes_too_late(plan, first_moved) {
    refusal == SwapRefusal.first(:boat_has_left(first.vehicle.boards_at))
  } else if comes_too_late(plan, second_moved) {
    refusal == SwapRefusal.second(second, :boat_has_left(second.vehicle.boards_at))
  } else if plan.ticks.has(first.id) {
    refusal == SwapRefusal.waved(first)
  } else if plan.ticks.has(second.id) {
    refusal == SwapRefusal.waved(second)
  } else if not would_fit(after, first.id, first.vehicle, second.place) {
    refusal is some(:first(:misfit(misfit))) and is_true_reason(misfit, after, first_moved)
  } else if not would_fit(after, second.id, second.vehicle, first.place) {
    refusal is some(:second(it, :misfit(misfit)))
      and it == second
      and is_true_reason(misfit, after, second_moved)
  } else if not stand_by_port(after) {
    refusal == SwapRefusal.first(:out_of_order)
      or refusal == SwapRefusal.second(second, :out_of_order)
  } else {
    refusal is none
  }
}

// Says why `comer` wouldn't fit where `leaver` stands, once that has gone, or none if it would.
fn Plan.misfit_after_swap(self, comer: Booking, leaver: Booking) -> Misfit? {
  proved require @bookings.has(leaver) and @bookings.has(comer)
  spec after = exchanged(@bookings, comer, leaver)
  claim (result is none) == would_fit(after, comer.id, comer.vehicle, leaver.place)
  claim if result is some(misfit) {
    is_true_reason(misfit, after, Booking { ..comer, place: leaver.place })
  }

  proof meets_the_others(self, comer, leaver)
  if comer.place == leaver.place { return none }
  @misfit(leaver, Booking { ..leaver, vehicle: comer.vehicle })
}

// Whether one of the bookings is in a lane, behind one who boards later or ahead of one who boards
// earlier.
fn is_out_of_order(bookings: [Booking], at: Size) -> Bool {
  require at < bookings.size

  booking = bookings[at]
  if booking.place == :quay { return false }
  bookings[..at].any(it => it.place == booking.place and booking.boards_before(it))
    or bookings[at + 1..].any(it => it.place == booking.place and it.boards_before(booking))
}

// Each of two vehicles takes the other's position, in a lane or in the quay's queue.
pub fn Plan.swap(edit self, id: Int, other_id: Int) {
  // A swap moves both vehicles or neither, and each arrives whole just where the other was.
  claim if fails { identical(self, old self) }
  claim every first in old @bookings {
    every second in old @bookings {
      if succeeds and first.id == id and second.id == other_id {
        @bookings == exchanged(old @bookings, first, second)
      }
    }
  }

  // Everyone else has the same place and the same order.
  claim @bookings.filter(it => it.id != id and it.id != other_id)
    == (old @bookings).filter(it => it.id != id and it.id != other_id)

  // It's refused just when there's a reason, and gives the right one.
  spec are_booked =
    (old @bookings).any(it => it.id == id) and (old @bookings).any(it => it.id == other_id)
  claim are_booked or fails SwapRefusal.not_booked
  claim every first in old @bookings {
    every second in old @bookings {
      if first.id == id and second.id == other_id {
        if fails refusal {
          is_why_not_swapped(refusal, old self, first, second)
        } else {
          is_why_not_swapped(none, old self, first, second)
        }
      }
    }
  }

  at = @position_of(id) else fail SwapRefusal.not_booked
  other_at = @position_of(other_id) else fail SwapRefusal.not_booked
  (first, second) = (@bookings[at], @bookings[other_at])
  if @is_too_late(first, second.place) {
    fail SwapRefusal.first(:boat_has_left(first.vehicle.boards_at))
  }

  if @is_too_late(second, first.place) {
    fail SwapRefusal.second(second, :boat_has_left(second.vehicle.boards_at))
  }

  if @is_waved(first.id) { fail SwapRefusal.waved(first) }
  if @is_waved(second.id) { fail SwapRefusal.waved(second) }

  proof exchanges_either_way(@bookings, first, second)
  if @misfit_after_swap(first, second) is some(misfit) { fail SwapRefusal.first(:misfit(misfit)) }
  if @misfit_after_swap(second, first) is some(misfit) {
    fail SwapRefusal.second(second, :misfit(misfit))
  }

  var swapped = copy @bookings
  swapped[at] = Booking { ..second, place: first.place }
  swapped[other_at] = Booking { ..first, place: second.place }
  prove swapped == exchanged(@bookings, first, second)
  if is_out_of_order(swapped, other_at) { fail SwapRefusal.first(:out_of_order) }
  if is_out_of_order(swapped, at) { fail SwapRefusal.second(second, :out_of_order) }
  proof meets_the_others(self, first, second)
  proof meets_the_others(self, second, first)
  proof leaves_the_rest(@bookings, first, second)
  @bookings = swapped
}
