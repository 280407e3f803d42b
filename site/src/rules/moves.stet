// Turns the mate's gestures into moves. The plan then decides whether each is allowed.
import extra/viewers/nesting
import ./boat { Place }
import ./outline
import ./plans { Booking, Move, Plan }

// The move that leaves `ahead` other vehicles between this one and the front of `place`.
pub fn to_position(plan: Plan, id: Int, place: Place, ahead: Int) -> Move {
  others = plan.queue(place).filter(it => it.id != id)
  Move { id, to: place, ahead_of: others.get(ahead)?.id }
}

fn position_of(plan: Plan, booking: Booking) -> Int {
  plan.queue(booking.place).find(booking) else panic("a booking is in its own queue")
}

pub fn staying_put(plan: Plan, booking: Booking) -> Move {
  to_position(plan, booking.id, booking.place, position_of(plan, booking))
}

pub fn changes_nothing(plan: Plan, move: Move) -> Bool {
  booking = plan.find(move.id) else return false
  move.ahead_of == move.id or move == staying_put(plan, booking)
}

// Whether a move is allowed, but the order of boarding ports would leave its vehicle where it is.
pub fn is_held_in_order(take plan: Plan, move: Move) -> Bool {
  before = plan.queue(move.to)
  plan.move(move) catch _ { return false }
  plan.queue(move.to) == before
}

fn just_behind(plan: Plan, id: Int, leader: Booking) -> Move {
  follower = plan.queue(leader.place).get(position_of(plan, leader) + 1)
  Move { id, to: leader.place, ahead_of: follower?.id }
}

// The place that is `offset` headings further down the outline.
fn place_beyond(place: Place, offset: Int) -> Place? {
  boat.places.get((try boat.places.find(place)) + offset)
}

// The tree lets any line be dropped anywhere, so this finds the nearest thing that makes sense on a
// deck. A trailer takes its vehicle along. Returns none for a lane, which can't be moved.
pub fn for_drop(plan: Plan, drop: nesting.Move) -> Move? {
  // It's the vehicle that was picked up that moves, and never another.
  claim if result is some(move) { outline.booking_at(plan, drop.id)?.id == move.id }

  // A drop under a heading is never ignored, and asks for that lane or for the quay.
  claim every place: Place {
    if outline.booking_at(plan, drop.id) is not none and drop.parent == outline.heading_id(place) {
      result?.to == place
    }
  }

  id = (try outline.booking_at(plan, drop.id)).id
  next_line = if drop.before is some(before) { outline.line(plan, before) } else { none }

  if drop.parent is some(parent) {
    return match try outline.line(plan, parent) {
      :heading(place) => Move { id, to: place, ahead_of: next_line?.booking()?.id }
      :vehicle(leader) | :trailer(leader, _) => just_behind(plan, id, leader)
    }
  }

  // The gap above a heading is the stern of the lane before it.
  some(:heading(below)) = next_line else return Move { id, to: :quay }
  above = place_beyond(below, -1) else return to_position(plan, id, below, 0)
  Move { id, to: above }
}

// Forward is toward the bow, and up the outline. `across` goes by a number of lanes.
pub type Direction = forward | aft | across(Int) | send(Place)

// A step past the end of a lane carries on into the next one in the outline.
fn along(plan: Plan, booking: Booking, offset: Int) -> Move? {
  position = position_of(plan, booking) + offset
  if 0 <= position < plan.queue(booking.place).size {
    return to_position(plan, booking.id, booking.place, position)
  }

  place = try place_beyond(booking.place, offset)
  if offset > 0 {
    to_position(plan, booking.id, place, 0)
  } else {
    Move { id: booking.id, to: place }
  }
}

fn to_the_end(booking: Booking, place: Place?) -> Move? {
  if place == booking.place { none } else { Move { id: booking.id, to: try place } }
}

// With nowhere to go that way, the vehicle stays put.
pub fn for_direction(plan: Plan, booking: Booking, direction: Direction) -> Move {
  claim result.id == booking.id
  claim if direction is :send(place) { result.to == place }

  move = match direction {
    :forward => along(plan, booking, -1)
    :aft => along(plan, booking, 1)
    :across(offset) => to_the_end(booking, place_beyond(booking.place, offset))
    :send(place) => to_the_end(booking, place)
  }

  move else staying_put(plan, booking)
}
