// Making, amending and striking out bookings.
part of plans

pub type AmendRefusal = not_booked | has_a_lane | misfit(Misfit)

// The only reason not to strike a vehicle out is that it has been waved aboard.
pub data StrikeOutRefusal { waved: Booking }

// A new booking waits on the quay. Returns its id.
pub fn Plan.book(edit self, vehicle: Vehicle) -> Int {
  claim @bookings == old @bookings + [Booking { id: result, vehicle, place: :quay }]
  claim old @next_id <= result < @next_id

  id = @next_id
  @next_id += 1
  @bookings.push(Booking { id, vehicle, place: :quay })
  id
}

spec fn is_no_bigger(vehicle: Vehicle, other: Vehicle) -> Bool {
  vehicle.full_length() <= other.full_length() and vehicle.full_height() <= other.full_height()
}

spec fn goes_no_further(vehicle: Vehicle, other: Vehicle) -> Bool {
  vehicle.boards_at == other.boards_at and vehicle.island.call <= other.island.call
}

spec fn changes_port_in_lane(booking: Booking, vehicle: Vehicle) -> Bool {
  booking.place != :quay and vehicle.boards_at != booking.vehicle.boards_at
}

// Corrects a booking's details. That's refused if it would no longer fit where it stands, or if it
// has a lane and would board elsewhere.
pub fn Plan.amend(edit self, id: Int, vehicle: Vehicle) {
  // Every other amendment is accepted.
  claim every it in old @bookings {
    if it.id == id {
      succeeds
        == (would_fit(old @bookings, id, vehicle, it.place)
          and not changes_port_in_lane(it, vehicle))
    }
  }

  claim if succeeds { (old @bookings).any(it => it.id == id) }
  claim every it in old @bookings {
    if it.id == id and fails refusal {
      if changes_port_in_lane(it, vehicle) {
        refusal == :has_a_lane
      } else {
        refusal is :misfit(misfit)
          and is_true_reason(misfit, old @bookings, Booking { ..it, vehicle })
      }
    }
  }

  // However full its lane is, a vehicle can be put right if it gets no bigger and goes no further.
  claim every it in old @bookings {
    if it.id == id and is_no_bigger(vehicle, it.vehicle) and goes_no_further(vehicle, it.vehicle) {
      succeeds
    }
  }

  claim if fails { identical(self, old self) }
  claim if succeeds {
    @bookings == (old @bookings).map(it => if it.id == id { Booking { ..it, vehicle } } else { it })
  }

  at = @position_of(id) else fail AmendRefusal.not_booked
  amended = Booking { ..@bookings[at], vehicle }
  is_another_port = vehicle.boards_at != @bookings[at].vehicle.boards_at
  if amended.place != :quay and is_another_port { fail AmendRefusal.has_a_lane }
  if @misfit(@bookings[at], amended) is some(misfit) { fail AmendRefusal.misfit(misfit) }
  @bookings[at] = amended
}

pub fn Plan.strike_out(edit self, id: Int) {
  claim fails == (old @ticks).has(id)
  claim if fails refusal { refusal.waved.id == id and @bookings.has(refusal.waved) }
  claim if fails { identical(self, old self) }
  claim if succeeds { @bookings == (old @bookings).filter(it => it.id != id) }

  if @find(id) is some(booking) and @is_waved(id) { fail StrikeOutRefusal { waved: booking } }
  @bookings.retain(it => it.id != id)

  // The prover finds this by itself, but only after a long search.
  prove every lane in Lane.all {
    every crossing in Port.all { length_taken(@bookings, lane, crossing) <= lane.length }
  } by {
    fewer_take_no_more(old @bookings, id, lane)
  }
}

// Rubs out every booking, and books the vehicles of another plan into the same places.
pub fn Plan.start_again(edit self, fresh: Plan) {
  claim @bookings.size == fresh.bookings.size and @ticks.is_empty()
  claim every at, it in fresh.bookings {
    @bookings[at].vehicle == it.vehicle and @bookings[at].place == it.place
  }

  // None of them can be taken for a booking that this plan has ever had.
  claim every it in @bookings { it.id >= old @next_id }

  (first_id, count) = (@next_id, fresh.bookings.size)
  @bookings = List.filled_by(count, at => Booking { ..fresh.bookings[at], id: first_id + at })
  prove every lane in Lane.all {
    every crossing in Port.all {
      length_taken(@bookings, lane, crossing) == length_taken(fresh.bookings, lane, crossing)
    }
  } by {
    take_the_same_length(@bookings, fresh.bookings, lane)
  }

  @next_id = first_id + count
  @ticks.clear()
}
