part of deck_layout

proof fn filter_keeps_order(bookings: [Booking], is_kept: fn(Booking) -> Bool) {
  spec kept = bookings.filter(is_kept)

  require bookings.all_distinct(it => it.id)

  claim every later in 0..kept.size {
    every earlier in 0..later {
      position_in(bookings, kept[earlier]) < position_in(bookings, kept[later])
    }
  }

  if bookings.size > 0 { filter_keeps_order(bookings[..bookings.size - 1], is_kept) }
}
