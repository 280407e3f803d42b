part of plans

// No two bookings share an id, so leaving out an id leaves out one vehicle's length.
proof fn others_take_the_rest(bookings: [Booking], booking: Booking, lane: Lane) {
  require bookings.all_distinct(it => it.id), bookings.has(booking)
  claim length_of_others(bookings, booking.id, lane)
    == bookings.sum(it => length_in(it, lane)) - length_in(booking, lane)
}
