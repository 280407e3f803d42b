part of plans

// No two bookings share an id, so leaving out an id leaves out one vehicle's length.
proof fn length_of_the_others(bookings: [Booking], booking: Booking, lane: Lane) {
  require bookings.all_distinct(it => it.id), bookings.has(booking)
  claim bookings.sum(it => if it.id == booking.id { 0.0 } else { length_in(it, lane) })
    == bookings.sum(it => length_in(it, lane)) - length_in(booking, lane)
}
