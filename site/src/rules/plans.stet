// The loading plan, and the rules that no change to it can break. Each kind of change is a part of
// this module, in the folder plans.
import json { Json }
import ./boat { Lane, Meters, Place, Port }
import ./vehicles { Vehicle }

part plans/booking, plans/fitting, plans/moving, plans/restoring, plans/swapping, plans/ticking
part proofs/plans

pub data Booking { key id: Int, vehicle: Vehicle, place: Place }

// The bookings that share a lane are listed in order, from bow to stern. `ticks` has the ids of
// those who have been waved aboard, in the order in which they were.
pub type Plan {
  pub readonly bookings: List<Booking>,
  pub readonly next_id: Int,
  pub readonly ticks: List<Int> = [],
}
  // Every booked vehicle appears exactly once.
  // allow(slow-guard): one morning's bookings are few.
  claim every later in 0..@bookings.size {
    every earlier in 0..later { @bookings[earlier].id != @bookings[later].id }
  }
  claim every booking in @bookings { booking.id < @next_id }
  // No lane is overfilled on any crossing.
  claim every lane in Lane.all {
    every crossing in Port.all { length_taken(@bookings, lane, crossing) <= lane.length }
  }
  // Nothing tall stands under the side deck.
  claim every booking in @bookings {
    if booking.place is :aboard(lane) { booking.vehicle.is_low_enough_for(lane) }
  }
  // In every lane, nobody stands ahead of a vehicle that boards at an earlier port.
  // allow(slow-guard): one morning's bookings are few.
  claim stand_by_port(@bookings)
  // The count of ids never falls, or a new booking could be taken for an old one.
  claim every method { @next_id >= old @next_id }
  // No vehicle has two ticks.
  // allow(slow-guard): the deck only holds so many.
  claim every later in 0..@ticks.size {
    every earlier in 0..later { @ticks[earlier] != @ticks[later] }
  }
  // Each tick belongs to a vehicle on deck.
  // allow(slow-guard): the deck only holds so many.
  claim every id in @ticks {
    any it in @bookings { it.id == id and it.place != :quay }
  }
  // In every lane, the waved vehicles are those nearest the bow, in the order of their ticks.
  // allow(slow-guard): the deck only holds so many.
  claim stand_in_turn(@bookings, @ticks)
  // The ticks go port by port, so Back one can't leave one at an island after the boat is back.
  // allow(slow-guard): one morning's bookings are few.
  claim are_waved_by_port(@bookings, @ticks)
  // A waved vehicle stays where it stands, and keeps its tick.
  claim every method except [wave_on, back_one, rub_out_ticks, start_again, restore_with_ticks] {
    keeps_waved(old self, self)
  }

pub Booking is Json
pub Plan is Json

fn length_in(booking: Booking, lane: Lane, crossing: Port) -> Meters {
  if booking.place == :aboard(lane) and booking.vehicle.is_on(crossing) {
    booking.vehicle.full_length()
  } else {
    0.0
  }
}

pub fn length_taken(bookings: [Booking], lane: Lane, crossing: Port) -> Meters {
  bookings.sum(booking => length_in(booking, lane, crossing))
}

pub fn Booking.boards_before(self, other: Booking) -> Bool {
  @vehicle.boards_at.call < other.vehicle.boards_at.call
}

pub spec fn stand_by_port(bookings: [Booking]) -> Bool {
  every later in 0..bookings.size {
    every earlier in 0..later {
      if bookings[earlier].place == bookings[later].place and bookings[later].place != :quay {
        bookings[earlier].vehicle.boards_at.call <= bookings[later].vehicle.boards_at.call
      }
    }
  }
}

// A vehicle with no tick comes after all those that have one.
fn turn_of(id: Int, ticks: [Int]) -> Size { ticks.find(id) else ticks.size }

spec fn stand_in_turn(bookings: [Booking], ticks: [Int]) -> Bool {
  every later in 0..bookings.size {
    every earlier in 0..later {
      if bookings[earlier].place == bookings[later].place {
        turn_of(bookings[earlier].id, ticks) <= turn_of(bookings[later].id, ticks)
      }
    }
  }
}

spec fn are_waved_by_port(bookings: [Booking], ticks: [Int]) -> Bool {
  every first in bookings {
    every second in bookings {
      if first.place != :quay and first.vehicle.boards_at.call < second.vehicle.boards_at.call {
        turn_of(first.id, ticks) <= turn_of(second.id, ticks)
      }
    }
  }
}

spec fn keeps_lanes(before: Plan, bookings: [Booking]) -> Bool {
  every was in before.bookings {
    if before.ticks.has(was.id) {
      any it in bookings {
        it.id == was.id and it.place == was.place and it.vehicle.boards_at == was.vehicle.boards_at
      }
    }
  }
}

// Whether the same vehicles are ticked, in the same order and lanes, and at the same ports.
pub spec fn keeps_waved(before: Plan, after: Plan) -> Bool {
  after.ticks == before.ticks and keeps_lanes(before, after.bookings)
}

pub fn Plan.new() -> Plan { Plan { bookings: [], next_id: 1 } }

pub fn Plan.find(self, id: Int) -> Booking? { @bookings.first_where(booking => booking.id == id) }

fn Plan.position_of(self, id: Int) -> Size? { @bookings.find_where(booking => booking.id == id) }

pub fn Plan.is_waved(self, id: Int) -> Bool { @ticks.has(id) }

pub spec fn has_sailed_from(plan: Plan, port: Port) -> Bool {
  any it in plan.bookings {
    plan.ticks.has(it.id) and it.vehicle.boards_at.call > port.call
  }
}

// A tick at an island means that the boat has left the ports before it.
pub fn Plan.has_left(self, port: Port) -> Bool {
  claim result == has_sailed_from(self, port)

  @bookings.any(it => it.vehicle.boards_at.call > port.call and @is_waved(it.id))
}

// Whether a booking gives a lane to a vehicle that the boat has sailed without.
spec fn comes_too_late(plan: Plan, wanted: Booking) -> Bool {
  wanted.place != :quay
    and not plan.ticks.has(wanted.id)
    and has_sailed_from(plan, wanted.vehicle.boards_at)
}

// A move, a swap, Undo and Redo all ask this before they give a vehicle a place.
fn Plan.is_too_late(self, booking: Booking, place: Place) -> Bool {
  claim result == comes_too_late(self, Booking { ..booking, place })

  place != :quay and not @is_waved(booking.id) and @has_left(booking.vehicle.boards_at)
}

// The vehicles in a lane from bow to stern, or those on the quay.
pub fn Plan.queue(self, place: Place) -> List<Booking> {
  @bookings.filter(booking => booking.place == place)
}

// Those who board at a port, and have no lane.
pub fn Plan.left_at(self, port: Port) -> List<Booking> {
  @bookings.filter(it => it.place == :quay and it.vehicle.boards_at == port)
}

// Those who are in a lane on one crossing, from bow to stern.
pub fn Plan.carried(self, lane: Lane, crossing: Port) -> List<Booking> {
  @bookings.filter(it => it.place == :aboard(lane) and it.vehicle.is_on(crossing))
}

pub fn Plan.length_left(self, lane: Lane, crossing: Port) -> Meters {
  claim result == lane.length - @carried(lane, crossing).sum(it => it.vehicle.full_length())
  claim result >= 0.0

  lane.length - length_taken(@bookings, lane, crossing)
}
