// Going back to an earlier plan, for Undo and Redo.
part of plans

// Why Undo or Redo is refused. `waved` has those whose ticks are in the way.
pub type UndoRefusal = waved(List<Booking>) | boat_has_left(Booking) | tick_taken_back

// Whether `others` would lose a waved vehicle, change its lane or port, or put a later one ahead.
fn is_displaced(waved: Booking, others: [Booking], ticks: [Int]) -> Bool {
  at = others.find_where(it => it.id == waved.id and it.place == waved.place) else return true
  if others[at].vehicle.boards_at != waved.vehicle.boards_at { return true }
  turn = turn_of(waved.id, ticks)
  others[..at].any(it => it.place == waved.place and turn_of(it.id, ticks) > turn)
}

// Goes back to the bookings that this plan had at another time, for Undo and Redo. Its ticks stay
// as they are, and the ids that it has given out stay used.
pub fn Plan.restore(edit self, other: Plan) {
  spec is_anyone_late = any it in other.bookings { comes_too_late(old self, it) }
  claim succeeds
    == (not is_anyone_late
      and keeps_lanes(old self, other.bookings)
      and stand_in_turn(other.bookings, old @ticks))
  claim if fails refusal { is_anyone_late == (refusal is :boat_has_left(_)) }
  claim if fails { identical(self, old self) } else { @bookings == other.bookings }

  late = other.bookings.first_where(it => @is_too_late(it, it.place))
  if late is some(booking) { fail UndoRefusal.boat_has_left(booking) }
  displaced = @bookings.filter(it => @is_waved(it.id) and is_displaced(it, other.bookings, @ticks))
  if not displaced.is_empty() { fail UndoRefusal.waved(displaced) }
  @bookings = other.bookings
  @next_id = max(@next_id, other.next_id)
}

// The same for the eraser's steps, which bring back the ticks too, unless they're not as `left`.
pub fn Plan.restore_with_ticks(edit self, other: Plan, left: [Int]) {
  claim succeeds == (old @ticks == left)
  claim if fails { identical(self, old self) }
  claim if succeeds { @bookings == other.bookings and @ticks == other.ticks }

  if @ticks != left {
    since = @bookings.filter(it => @ticks.find(it.id) is some(turn) and left.get(turn) != it.id)
    fail if since.is_empty() { UndoRefusal.tick_taken_back } else { UndoRefusal.waved(since) }
  }

  @bookings = other.bookings
  @ticks = other.ticks
  @next_id = max(@next_id, other.next_id)
}
