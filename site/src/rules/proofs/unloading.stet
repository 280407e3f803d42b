part of unloading

// Looking along one lane finds the same vehicles as looking through the whole plan.
proof fn only_its_lane_matters(plan: Plan, booking: Booking, queue: [Booking], at: Int) {
  require booking.place != :quay, queue == plan.bookings.filter(it => it.place == booking.place)
  require queue.find(booking) == at
  claim queue[..at].filter(ahead => stays_longer(ahead, booking)) == blockers_of(plan, booking)
  claim queue[at + 1..].filter(behind => stays_longer(booking, behind)) == held_up_by(plan, booking)

  if plan.bookings.find(booking) is some(position) {
    earlier = plan.bookings[..position]
    later = plan.bookings[position + 1..]
    forward = earlier.filter(it => it.place == booking.place)
    aft = later.filter(it => it.place == booking.place)

    // The lane splits at this vehicle just as the whole plan does.
    prove queue == forward + [booking] + aft
    prove not forward.has(booking)
    filter_twice(
      earlier,
      it => it.place == booking.place,
      it => stays_longer(it, booking),
      it => would_block(it, booking),
    )
    filter_twice(
      later,
      it => it.place == booking.place,
      it => stays_longer(booking, it),
      it => would_block(booking, it),
    )
  }
}

proof fn filter_twice(
  bookings: [Booking],
  first: fn(Booking) -> Bool,
  second: fn(Booking) -> Bool,
  both: fn(Booking) -> Bool,
) {
  require every it in bookings { both(it) == (first(it) and second(it)) }
  claim bookings.filter(first).filter(second) == bookings.filter(both)

  if bookings.size > 0 {
    filter_twice(bookings[..bookings.size - 1], first, second, both)
  }
}

proof fn counts_those_stuck(plan: Plan, on_deck: [Standing]) {
  require is_permutation(
    on_deck.map(it => it.booking),
    plan.bookings.filter(it => it.place != :quay),
  )
  require every standing in on_deck { is_true_of(plan, standing) }
  claim on_deck.count(it => it.is_boxed_in()) == plan.bookings.count(it => gets_stuck(plan, it))

  listed = on_deck.map(it => it.booking)
  prove on_deck.count(it => it.is_boxed_in()) == listed.count(it => gets_stuck(plan, it))
  filter_twice(
    plan.bookings,
    it => it.place != :quay,
    it => gets_stuck(plan, it),
    it => gets_stuck(plan, it),
  )
}

proof fn lists_each_once(plan: Plan, listed: [Booking]) {
  require is_permutation(listed, plan.bookings.filter(it => it.place != :quay))
  claim every it: Booking {
    listed.count_of(it) == if plan.bookings.has(it) and it.place != :quay { 1 } else { 0 }
  }
}
