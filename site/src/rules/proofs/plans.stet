part of plans

// No two bookings share an id, so leaving out an id leaves out one vehicle's length.
proof fn others_take_the_rest(bookings: [Booking], booking: Booking, lane: Lane) {
  require bookings.all_distinct(it => it.id), bookings.has(booking)
  claim every crossing in Port.all {
    length_of_others(bookings, booking.id, lane, crossing)
      == bookings.sum(it => length_in(it, lane, crossing)) - length_in(booking, lane, crossing)
  }
}
