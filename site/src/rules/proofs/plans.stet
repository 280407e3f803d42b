part of plans

// No two bookings share an id, so leaving out an id leaves out one vehicle's length.
proof fn others_take_the_rest(bookings: [Booking], booking: Booking, lane: Lane) {
  require bookings.all_distinct(it => it.id), bookings.has(booking)
  claim every crossing in Port.all {
    length_of_others(bookings, booking.id, lane, crossing)
      == bookings.sum(it => length_in(it, lane, crossing)) - length_in(booking, lane, crossing)
  }
}

// The ids make no difference to the lengths.
proof fn take_the_same_length(bookings: [Booking], others: [Booking], lane: Lane) {
  require bookings.size == others.size
  require every at, it in others {
    bookings[at].vehicle == it.vehicle and bookings[at].place == it.place
  }

  claim every crossing in Port.all {
    bookings.sum(it => length_in(it, lane, crossing))
      == others.sum(it => length_in(it, lane, crossing))
  }

  if others.size > 0 {
    take_the_same_length(bookings[..others.size - 1], others[..others.size - 1], lane)
  }
}

proof fn fewer_take_no_more(bookings: [Booking], id: Int, lane: Lane) {
  claim every crossing in Port.all {
    bookings.filter(it => it.id != id).sum(it => length_in(it, lane, crossing))
      <= bookings.sum(it => length_in(it, lane, crossing))
  }

  if bookings.size > 0 { fewer_take_no_more(bookings[..bookings.size - 1], id, lane) }
}
