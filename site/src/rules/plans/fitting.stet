// Whether a vehicle fits in a lane, by its length and its height.
part of plans

pub type Misfit = too_tall(Lane) | too_long(lane: Lane, crossing: Port, over_by: Meters)

spec fn length_of_others(bookings: [Booking], id: Int, lane: Lane, crossing: Port) -> Meters {
  bookings.sum(it => {
    is_there = it.place == :aboard(lane) and it.vehicle.is_on(crossing)
    if it.id != id and is_there { it.vehicle.full_length() } else { 0.0 }
  })
}

// Whether a vehicle could join all the others in a place, worded apart from the code that decides.
spec fn would_fit(bookings: [Booking], id: Int, vehicle: Vehicle, place: Place) -> Bool {
  :aboard(lane) = place else return true
  vehicle.is_low_enough_for(lane) and every crossing: Port {
    others = length_of_others(bookings, id, lane, crossing)
    if vehicle.is_on(crossing) { others + vehicle.full_length() <= lane.length }
  }
}

// Whether a misfit tells the truth about the booking that was wanted.
spec fn is_true_reason(misfit: Misfit, bookings: [Booking], wanted: Booking) -> Bool {
  match misfit {
    :too_tall(lane) => wanted.place == :aboard(lane) and not wanted.vehicle.is_low_enough_for(lane)
    :too_long(lane, crossing, over_by) => {
      others = length_of_others(bookings, wanted.id, lane, crossing)
      is_worst = every other: Port {
        rivals = length_of_others(bookings, wanted.id, lane, other)
        if wanted.vehicle.is_on(other) {
          rivals < others or (rivals == others and other.call >= crossing.call)
        }
      }

      wanted.place == :aboard(lane)
        and wanted.vehicle.is_on(crossing)
        and is_worst
        and over_by > 0.0
        and others + wanted.vehicle.full_length() == lane.length + over_by
    }
  }
}

fn Plan.room_for(self, booking: Booking, lane: Lane, crossing: Port) -> Meters {
  @length_left(lane, crossing) + length_in(booking, lane, crossing)
}

// Says why `wanted` wouldn't fit if `booking` were changed into it, or none if it would.
fn Plan.misfit(self, booking: Booking, wanted: Booking) -> Misfit? {
  proved require @bookings.has(booking) and wanted.id == booking.id
  claim (result is none) == would_fit(@bookings, booking.id, wanted.vehicle, wanted.place)
  claim if result is some(misfit) { is_true_reason(misfit, @bookings, wanted) }

  :aboard(lane) = wanted.place else return none
  proof others_take_the_rest(@bookings, booking, lane)
  if not wanted.vehicle.is_low_enough_for(lane) { return :too_tall(lane) }

  var worst = wanted.vehicle.boards_at
  for crossing in Port.all {
    is_tighter = @room_for(booking, lane, crossing) < @room_for(booking, lane, worst)
    if wanted.vehicle.is_on(crossing) and is_tighter { worst = crossing }
  }

  room = @room_for(booking, lane, worst)
  needed = wanted.vehicle.full_length()
  if needed > room { :too_long(lane, worst, needed - room) } else { none }
}
