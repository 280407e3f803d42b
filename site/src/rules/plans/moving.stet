// Moving one vehicle.
part of plans

// The vehicle asks to go just ahead of another in its new place, or else last. In a lane, it lands
// as near to that as the order of boarding ports allows.
pub data Move { id: Int, to: Place, ahead_of: Int? = none }

// `waved` has the vehicle that's aboard, and that the move would have disturbed.
pub type MoveRefusal = not_booked | boat_has_left(Port) | waved(Booking) | misfit(Misfit)

// The one rule that both a move and the advice given before it have to follow.
pub spec fn is_allowed(plan: Plan, id: Int, place: Place) -> Bool {
  any it in plan.bookings {
    it.id == id
      and not plan.ticks.has(id)
      and not comes_too_late(plan, Booking { ..it, place })
      and would_fit(plan.bookings, id, it.vehicle, place)
  }
}

// Whether a move puts `mover` ahead of `other`, which is in the place that it's going to. In a lane
// their ports decide, and what the move asks for only counts if they board at the same one.
spec fn goes_ahead(plan: Plan, move: Move, mover: Booking, other: Booking) -> Bool {
  (own, others) = (mover.vehicle.boards_at, other.vehicle.boards_at)
  if move.to != :quay and own != others { return own.call < others.call }
  any at, it in plan.bookings {
    it.id == move.ahead_of and it.id != move.id and plan.bookings[at..].has(other)
  }
}

// Whether `waved` has a tick, and the move would move it or put another ahead of it in its lane.
spec fn disturbs(plan: Plan, move: Move, waved: Booking) -> Bool {
  is_passed = any it in plan.bookings { it.id == move.id and goes_ahead(plan, move, it, waved) }

  plan.bookings.has(waved)
    and plan.ticks.has(waved.id)
    and (waved.id == move.id or (waved.place == move.to and is_passed))
}

spec fn can_make(plan: Plan, move: Move) -> Bool {
  is_allowed(plan, move.id, move.to) and every it in plan.bookings { not disturbs(plan, move, it) }
}

// That the boat has left comes before any other reason, and a waved vehicle before a lack of room.
spec fn is_why_not_moved(refusal: MoveRefusal, plan: Plan, move: Move) -> Bool {
  if refusal is :waved(waved) and not disturbs(plan, move, waved) { return false }
  every it in plan.bookings {
    wanted = Booking { ..it, place: move.to }
    if it.id == move.id {
      if comes_too_late(plan, wanted) {
        refusal == :boat_has_left(it.vehicle.boards_at)
      } else if refusal is not :waved(_) {
        refusal is :misfit(misfit)
          and is_true_reason(misfit, plan.bookings, wanted)
          and every other in plan.bookings { not disturbs(plan, move, other) }
      }
    }
  }
}

// How many of the bookings stay listed before `mover`, when it makes a move.
fn Plan.landing(self, move: Move, mover: Booking) -> Size {
  proved require @bookings.has(mover) and mover.id == move.id
  claim result <= @bookings.size
  claim every at, it in @bookings {
    if it.place == move.to { (at >= result) == goes_ahead(self, move, mover, it) }
  }

  asked =
    @bookings.find_where(it => it.id == move.ahead_of and it.id != move.id) else @bookings.size
  if move.to == :quay { return asked }

  last_earlier = @bookings.find_last_where(it => it.place == move.to and it.boards_before(mover))
  if last_earlier is some(at) and at >= asked { return at + 1 }
  first_later = @bookings.find_where(it => it.place == move.to and mover.boards_before(it))
  min(asked, first_later else asked)
}

// The first waved vehicle that a move would put another ahead of.
fn Plan.waved_behind(self, move: Move, mover: Booking) -> Booking? {
  proved require @bookings.has(mover) and mover.id == move.id

  @bookings[@landing(move, mover)..].first_where(it => it.place == move.to and @is_waved(it.id))
}

// Says why a move would be refused, or none if it wouldn't.
pub fn Plan.refusal_to_move(self, move: Move) -> MoveRefusal? {
  claim (result is none) == can_make(self, move)
  claim if result is some(refusal) { is_why_not_moved(refusal, self, move) }

  booking = @find(move.id) else return :not_booked
  if @is_waved(booking.id) { return :waved(booking) }
  if @is_too_late(booking, move.to) { return :boat_has_left(booking.vehicle.boards_at) }
  if @waved_behind(move, booking) is some(waved) { return :waved(waved) }
  :misfit(try @misfit(booking, Booking { ..booking, place: move.to }))
}

pub fn Plan.move(edit self, move: Move) {
  // A move is refused just when it wouldn't fit, comes too late or would disturb a waved vehicle,
  // as `refusal_to_move` said. A refusal gives a true reason, and leaves the order as it was.
  claim succeeds == can_make(old self, move)
  claim if fails refusal { is_why_not_moved(refusal, old self, move) }
  claim if fails { identical(self, old self) }

  // The vehicle arrives whole, and all the others keep their places and their order.
  claim every it in old @bookings {
    if succeeds and it.id == move.id { @bookings.has(Booking { ..it, place: move.to }) }
  }

  claim @bookings.filter(it => it.id != move.id) == (old @bookings).filter(it => it.id != move.id)

  // It lands at the nearest position to the one asked for that keeps the order of ports.
  claim every at, mover in @bookings {
    every other_at, other in @bookings {
      if succeeds and mover.id == move.id and other_at != at and other.place == move.to {
        (at < other_at) == goes_ahead(old self, move, mover, other)
      }
    }
  }

  if @refusal_to_move(move) is some(refusal) { fail refusal }

  from = @position_of(move.id) else panic("a move that isn't refused is of a booking")
  moved = Booking { ..@bookings[from], place: move.to }
  prove every lane in Lane.all {
    every crossing in Port.all {
      length_taken(@bookings, lane, crossing)
          - length_in(@bookings[from], lane, crossing)
          + length_in(moved, lane, crossing)
        <= lane.length
    }
  } by {
    others_take_the_rest(@bookings, @bookings[from], lane)
  }

  at = @landing(move, @bookings[from])
  _ = @bookings.remove(from)

  // Nobody else has its id, so it's in the plan just once when it's put back.
  prove every it in @bookings { it.id != move.id }
  prove @bookings.filter(it => it.id != move.id) == (old @bookings).filter(it => it.id != move.id)
  insert_at(edit @bookings, moved, if at > from { at - 1 } else { at })
}

fn insert_at(edit bookings: List<Booking>, booking: Booking, at: Size) {
  require at <= bookings.size
  claim bookings.filter(it => it.id != booking.id)
    == (old bookings).filter(it => it.id != booking.id)

  bookings.insert(at, booking)
}
