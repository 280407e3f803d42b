part of outline

// Different bookings have different ids in the outline, so counting an id counts one booking.
proof fn has_each_once(plan: Plan, place: Place, branches: [Item]) {
  spec queue = plan.bookings.filter(it => it.place == place)

  require branches.size == queue.size
  require every at, it in queue { branches[at].id == vehicle_id(it.id) }

  claim every it in plan.bookings {
    branches.count(item => item.id == vehicle_id(it.id)) == if it.place == place { 1 } else { 0 }
  }
}
