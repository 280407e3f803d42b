part of boarding

spec fn boarders(bookings: [Booking], lane: Lane, port: Port) -> [Booking] {
  bookings.filter(it => it.place == :aboard(lane) and it.vehicle.boards_at == port)
}

// A lane is in order of port, so taking its vehicles port by port leaves them as they were.
proof fn fills_port_by_port(bookings: [Booking], lane: Lane) {
  require plans.stand_by_port(bookings)
  claim boarders(bookings, lane, :kirkhaven)
      + boarders(bookings, lane, :arnsay)
      + boarders(bookings, lane, :bruna)
    == bookings.filter(it => it.place == :aboard(lane))

  if bookings.size > 0 { fills_port_by_port(bookings[..bookings.size - 1], lane) }
}

proof fn only_in_its_lane(bookings: [Booking], lane: Lane, port: Port, wanted: Lane) {
  claim boarders(bookings, lane, port).filter(it => it.place == :aboard(wanted))
    == if lane == wanted { boarders(bookings, lane, port) } else { [] }

  if bookings.size > 0 {
    only_in_its_lane(bookings[..bookings.size - 1], lane, port, wanted)
  }
}

spec fn all_boarders(bookings: [Booking], port: Port) -> [Booking] {
  boarders(bookings, :port, port)
    + boarders(bookings, :middle, port)
    + boarders(bookings, :starboard, port)
}

proof fn picks_out_the_lane(bookings: [Booking], port: Port, lane: Lane) {
  claim all_boarders(bookings, port).filter(it => it.place == :aboard(lane))
    == boarders(bookings, lane, port)

  // Of the three lanes' parts, only the one that's wanted is left.
  only_in_its_lane(bookings, :port, port, lane)
  only_in_its_lane(bookings, :middle, port, lane)
  only_in_its_lane(bookings, :starboard, port, lane)
}

proof fn keeps_the_lane(bookings: [Booking], calls: [Booking], lane: Lane) {
  require plans.stand_by_port(bookings)
  require calls
    == all_boarders(bookings, :kirkhaven)
      + all_boarders(bookings, :arnsay)
      + all_boarders(bookings, :bruna)
  claim calls.filter(it => it.place == :aboard(lane))
    == bookings.filter(it => it.place == :aboard(lane))

  picks_out_the_lane(bookings, :kirkhaven, lane)
  picks_out_the_lane(bookings, :arnsay, lane)
  picks_out_the_lane(bookings, :bruna, lane)
  fills_port_by_port(bookings, lane)
}
