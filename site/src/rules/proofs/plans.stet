part of plans

// No two bookings share an id, so leaving out an id leaves out one vehicle's length.
proof fn others_take_the_rest(bookings: [Booking], booking: Booking, lane: Lane) {
  require bookings.all_distinct(it => it.id), bookings.has(booking)
  claim every crossing in Port.all {
    length_of_others(bookings, booking.id, lane, crossing)
      == bookings.sum(it => length_in(it, lane, crossing)) - length_in(booking, lane, crossing)
  }
}

// The ids make no difference to the lengths.
proof fn take_the_same_length(bookings: [Booking], others: [Booking], lane: Lane) {
  require bookings.size == others.size
  require every at, it in others {
    bookings[at].vehicle == it.vehicle and bookings[at].place == it.place
  }

  claim every crossing in Port.all {
    bookings.sum(it => length_in(it, lane, crossing))
      == others.sum(it => length_in(it, lane, crossing))
  }

  if others.size > 0 {
    take_the_same_length(bookings[..others.size - 1], others[..others.size - 1], lane)
  }
}

proof fn fewer_take_no_more(bookings: [Booking], id: Int, lane: Lane) {
  claim every crossing in Port.all {
    bookings.filter(it => it.id != id).sum(it => length_in(it, lane, crossing))
      <= bookings.sum(it => length_in(it, lane, crossing))
  }

  if bookings.size > 0 { fewer_take_no_more(bookings[..bookings.size - 1], id, lane) }
}

proof fn exchanges_either_way(bookings: [Booking], first: Booking, second: Booking) {
  require first.id != second.id or first == second
  claim exchanged(bookings, first, second) == exchanged(bookings, second, first)
}

proof fn leaves_the_rest(bookings: [Booking], first: Booking, second: Booking) {
  claim exchanged(bookings, first, second).filter(it => it.id != first.id and it.id != second.id)
    == bookings.filter(it => it.id != first.id and it.id != second.id)

  if bookings.size > 0 {
    leaves_the_rest(bookings[..bookings.size - 1], first, second)
  }
}

// After a swap, a vehicle shares its lane with those that the other did, or within a lane, with the
// same ones as before.
proof fn meets_the_others(plan: Plan, comer: Booking, leaver: Booking) {
  spec after = exchanged(plan.bookings, comer, leaver)
  spec absent = if comer.place == leaver.place { comer } else { leaver }

  require plan.bookings.has(comer), plan.bookings.has(leaver)

  claim every crossing in Port.all {
    if leaver.place is :aboard(lane) {
      length_of_others(after, comer.id, lane, crossing)
          == length_of_others(plan.bookings, absent.id, lane, crossing)
        and length_of_others(plan.bookings, absent.id, lane, crossing)
          == length_taken(plan.bookings, lane, crossing) - length_in(absent, lane, crossing)
    }
  }

  if leaver.place is :aboard(lane) {
    others_take_the_rest(plan.bookings, absent, lane)
    lengths_after_exchange(plan.bookings, comer, leaver, lane)
    others_take_the_rest(after, Booking { ..comer, place: leaver.place }, lane)
  }
}

proof fn lengths_after_exchange(bookings: [Booking], first: Booking, second: Booking, lane: Lane) {
  require bookings.all_distinct(it => it.id), bookings.has(first), bookings.has(second)
  claim every crossing in Port.all {
    exchanged(bookings, first, second).sum(it => length_in(it, lane, crossing))
      == bookings.sum(it => length_in(it, lane, crossing))
        - length_in(first, lane, crossing)
        - length_in(second, lane, crossing)
        + length_in(Booking { ..first, place: second.place }, lane, crossing)
        + length_in(Booking { ..second, place: first.place }, lane, crossing)
  }
}
