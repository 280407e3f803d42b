// The loading plan, and the rules that no change to it can break.
import json { Json }
import ./boat { Lane, Meters, Place }
import ./vehicles { Vehicle }

part proofs/plans

pub data Booking { key id: Int, vehicle: Vehicle, place: Place }

// The vehicle goes just ahead of another in its new place, or else last.
pub data Move { id: Int, to: Place, ahead_of: Int? = none }

pub type Refusal = too_tall(Lane) | too_long(lane: Lane, over_by: Meters) | not_booked

// The bookings that share a lane are listed in order, from bow to stern.
pub type Plan { pub readonly bookings: List<Booking>, pub readonly next_id: Int }
  // Every booked vehicle appears exactly once.
  // allow(slow-guard): one morning's bookings are few.
  claim every later in 0..@bookings.size {
    every earlier in 0..later { @bookings[earlier].id != @bookings[later].id }
  }
  claim every booking in @bookings { booking.id < @next_id }
  // No lane is overfilled.
  claim every lane in Lane.all { length_taken(@bookings, lane) <= lane.length }
  // Nothing tall stands under the side deck.
  claim every booking in @bookings {
    if booking.place is :aboard(lane) { booking.vehicle.is_low_enough_for(lane) }
  }
  // The count of ids never falls, or a new booking could take over an old one's tick.
  claim every method { @next_id >= old @next_id }

pub Booking is Json
pub Plan is Json

fn length_in(booking: Booking, lane: Lane) -> Meters {
  if booking.place == :aboard(lane) { booking.vehicle.full_length() } else { 0.0 }
}

fn length_taken(bookings: [Booking], lane: Lane) -> Meters {
  bookings.sum(booking => length_in(booking, lane))
}

pub fn Plan.new() -> Plan { Plan { bookings: [], next_id: 1 } }

pub fn Plan.find(self, id: Int) -> Booking? { @bookings.first_where(booking => booking.id == id) }

fn Plan.position_of(self, id: Int) -> Size? { @bookings.find_where(booking => booking.id == id) }

// The vehicles in a lane from bow to stern, or those on the quay.
pub fn Plan.queue(self, place: Place) -> List<Booking> {
  @bookings.filter(booking => booking.place == place)
}

pub fn Plan.length_left(self, lane: Lane) -> Meters {
  claim result == lane.length - @queue(:aboard(lane)).sum(it => it.vehicle.full_length())
  claim result >= 0.0

  lane.length - length_taken(@bookings, lane)
}

spec fn length_of_others(bookings: [Booking], id: Int, lane: Lane) -> Meters {
  bookings.sum(it => {
    if it.id != id and it.place == :aboard(lane) { it.vehicle.full_length() } else { 0.0 }
  })
}

// Whether a vehicle could join all the others in a place, worded apart from the code that decides.
spec fn would_fit(bookings: [Booking], id: Int, vehicle: Vehicle, place: Place) -> Bool {
  :aboard(lane) = place else return true
  others = length_of_others(bookings, id, lane)
  vehicle.is_low_enough_for(lane) and others + vehicle.full_length() <= lane.length
}

// Whether a refusal tells the truth about the booking that was wanted.
spec fn is_true_reason(refusal: Refusal, bookings: [Booking], wanted: Booking) -> Bool {
  match refusal {
    :too_tall(lane) => wanted.place == :aboard(lane) and not wanted.vehicle.is_low_enough_for(lane)
    :too_long(lane, over_by) => {
      total = length_of_others(bookings, wanted.id, lane) + wanted.vehicle.full_length()
      wanted.place == :aboard(lane) and over_by > 0.0 and total == lane.length + over_by
    }
    :not_booked => false
  }
}

// The one rule that both a move and the advice given before it have to follow.
pub spec fn is_allowed(plan: Plan, id: Int, place: Place) -> Bool {
  any it in plan.bookings {
    it.id == id and would_fit(plan.bookings, id, it.vehicle, place)
  }
}

// Says why `wanted` can't take the place of `booking`, which is in the plan, or none if it can.
fn Plan.refusal(self, booking: Booking, wanted: Booking) -> Refusal? {
  proved require @bookings.has(booking) and wanted.id == booking.id
  claim (result is none) == would_fit(@bookings, booking.id, wanted.vehicle, wanted.place)
  claim if result is some(refusal) { is_true_reason(refusal, @bookings, wanted) }

  :aboard(lane) = wanted.place else return none
  proof others_take_the_rest(@bookings, booking, lane)
  if not wanted.vehicle.is_low_enough_for(lane) { return :too_tall(lane) }

  room = @length_left(lane) + length_in(booking, lane)
  needed = wanted.vehicle.full_length()
  if needed > room { :too_long(lane, needed - room) } else { none }
}

// Says why a move to `place` would be refused, or none if it wouldn't.
pub fn Plan.refusal_to_move(self, id: Int, place: Place) -> Refusal? {
  claim (result is none) == is_allowed(self, id, place)
  claim every it in @bookings {
    if it.id == id and result is some(refusal) {
      is_true_reason(refusal, @bookings, Booking { ..it, place })
    }
  }

  booking = @find(id) else return :not_booked
  @refusal(booking, Booking { ..booking, place })
}

// A new booking waits on the quay. Returns its id.
pub fn Plan.book(edit self, vehicle: Vehicle) -> Int {
  claim @bookings == old @bookings + [Booking { id: result, vehicle, place: :quay }]
  claim old @next_id <= result < @next_id

  id = @next_id
  @next_id += 1
  @bookings.push(Booking { id, vehicle, place: :quay })
  id
}

pub fn Plan.move(edit self, move: Move) {
  // A move is refused just when it wouldn't fit, and that leaves the order as it was.
  claim every it in old @bookings {
    if it.id == move.id {
      succeeds == would_fit(old @bookings, it.id, it.vehicle, move.to)
    }
  }

  claim if fails { identical(self, old self) }

  // So it bears out what `refusal_to_move` said, and a refusal gives a true reason.
  claim succeeds == is_allowed(old self, move.id, move.to)
  claim every it in old @bookings {
    if it.id == move.id and fails refusal {
      is_true_reason(refusal, old @bookings, Booking { ..it, place: move.to })
    }
  }

  // The vehicle arrives whole, and all the others keep their places and their order.
  claim every it in old @bookings {
    if succeeds and it.id == move.id { @bookings.has(Booking { ..it, place: move.to }) }
  }

  claim @bookings.filter(it => it.id != move.id) == (old @bookings).filter(it => it.id != move.id)

  // It lands just ahead of the vehicle that the move names, or last if it names no other.
  claim every at, it in @bookings {
    if succeeds and it.id == move.ahead_of and it.id != move.id {
      at > 0 and @bookings[at - 1].id == move.id
    }
  }

  spec names_another = (old @bookings).any(it => it.id == move.ahead_of and it.id != move.id)
  claim if succeeds and not names_another { @bookings.last()?.id == move.id }

  from = @position_of(move.id) else fail Refusal.not_booked
  moved = Booking { ..@bookings[from], place: move.to }
  if @refusal(@bookings[from], moved) is some(refusal) { fail refusal }

  _ = @bookings.remove(from)
  prove @bookings.filter(it => it.id != move.id) == (old @bookings).filter(it => it.id != move.id)
  insert_ahead_of(edit @bookings, moved, move.ahead_of)
}

fn insert_ahead_of(edit bookings: List<Booking>, booking: Booking, ahead_of: Int?) {
  claim bookings.filter(it => it.id != booking.id)
    == (old bookings).filter(it => it.id != booking.id)

  at = bookings.find_where(it => it.id == ahead_of) else bookings.size
  bookings.insert(at, booking)
}

spec fn is_no_bigger(vehicle: Vehicle, other: Vehicle) -> Bool {
  vehicle.full_length() <= other.full_length() and vehicle.full_height() <= other.full_height()
}

// Corrects a booking's details. That's refused if it would no longer fit where it stands.
pub fn Plan.amend(edit self, id: Int, vehicle: Vehicle) {
  // Every amendment that fits is accepted, and no other.
  claim every it in old @bookings {
    if it.id == id { succeeds == would_fit(old @bookings, id, vehicle, it.place) }
  }

  claim if succeeds { (old @bookings).any(it => it.id == id) }
  claim every it in old @bookings {
    if it.id == id and fails refusal {
      is_true_reason(refusal, old @bookings, Booking { ..it, vehicle })
    }
  }

  // However full its lane is, a vehicle that gets no bigger can have its name or island put right.
  claim every it in old @bookings {
    if it.id == id and is_no_bigger(vehicle, it.vehicle) { succeeds }
  }

  claim if fails { identical(self, old self) }
  claim if succeeds {
    @bookings == (old @bookings).map(it => if it.id == id { Booking { ..it, vehicle } } else { it })
  }

  at = @position_of(id) else fail Refusal.not_booked
  amended = Booking { ..@bookings[at], vehicle }
  if @refusal(@bookings[at], amended) is some(refusal) { fail refusal }
  @bookings[at] = amended
}

pub fn Plan.cancel(edit self, id: Int) {
  claim @bookings == (old @bookings).filter(it => it.id != id)

  @bookings.retain(it => it.id != id)
}

// Goes back to the bookings that this plan had at another time, for Undo and Redo. The ids that it
// has given out stay used.
pub fn Plan.restore(edit self, other: Plan) {
  claim @bookings == other.bookings

  @bookings = other.bookings
  @next_id = max(@next_id, other.next_id)
}

// Rubs out every booking, and books the vehicles of another plan into the same places.
pub fn Plan.start_again(edit self, fresh: Plan) {
  claim @bookings.size == fresh.bookings.size
  claim every at, it in fresh.bookings {
    @bookings[at].vehicle == it.vehicle and @bookings[at].place == it.place
  }

  // None of them can be taken for a booking that this plan has ever had.
  claim every it in @bookings { it.id >= old @next_id }

  (first_id, count) = (@next_id, fresh.bookings.size)
  @bookings = List.filled_by(count, at => Booking { ..fresh.bookings[at], id: first_id + at })
  @next_id = first_id + count
}
