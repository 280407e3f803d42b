// The loading plan, and the rules that no change to it can break.
import json { Json }
import ./boat { Lane, Meters, Place, Port }
import ./vehicles { Vehicle }

part proofs/plans

pub data Booking { key id: Int, vehicle: Vehicle, place: Place }

// The vehicle asks to go just ahead of another in its new place, or else last. In a lane, it lands
// as near to that as the order of boarding ports allows.
pub data Move { id: Int, to: Place, ahead_of: Int? = none }

// `waved` has the vehicle that's aboard, and that the change would have disturbed. The last two
// are a swap's, and `of_the_other` has a reason that's about the vehicle to be swapped with.
pub type Refusal =
  | too_tall(Lane)
  | too_long(lane: Lane, crossing: Port, over_by: Meters)
  | not_booked
  | has_a_lane
  | boat_has_left(Port)
  | waved(Booking)
  | out_of_order
  | of_the_other(Booking, Refusal)

// Why Undo or Redo is refused. `waved` has those whose ticks are in the way.
pub type StepRefusal = waved(List<Booking>) | boat_has_left(Booking) | tick_taken_back

// The bookings that share a lane are listed in order, from bow to stern. `ticks` has the ids of
// those who have been waved aboard, in the order in which they were.
pub type Plan {
  pub readonly bookings: List<Booking>,
  pub readonly next_id: Int,
  pub readonly ticks: List<Int> = [],
}
  // Every booked vehicle appears exactly once.
  // allow(slow-guard): one morning's bookings are few.
  claim every later in 0..@bookings.size {
    every earlier in 0..later { @bookings[earlier].id != @bookings[later].id }
  }
  claim every booking in @bookings { booking.id < @next_id }
  // No lane is overfilled on any crossing.
  claim every lane in Lane.all {
    every crossing in Port.all { length_taken(@bookings, lane, crossing) <= lane.length }
  }
  // Nothing tall stands under the side deck.
  claim every booking in @bookings {
    if booking.place is :aboard(lane) { booking.vehicle.is_low_enough_for(lane) }
  }
  // In every lane, nobody stands ahead of a vehicle that boards at an earlier port.
  // allow(slow-guard): one morning's bookings are few.
  claim stand_by_port(@bookings)
  // The count of ids never falls, or a new booking could be taken for an old one.
  claim every method { @next_id >= old @next_id }
  // No vehicle has two ticks.
  // allow(slow-guard): the deck only holds so many.
  claim every later in 0..@ticks.size {
    every earlier in 0..later { @ticks[earlier] != @ticks[later] }
  }
  // Each tick belongs to a vehicle on deck.
  // allow(slow-guard): the deck only holds so many.
  claim every id in @ticks {
    any it in @bookings { it.id == id and it.place != :quay }
  }
  // In every lane, the waved vehicles are those nearest the bow, in the order of their ticks.
  // allow(slow-guard): the deck only holds so many.
  claim stand_in_turn(@bookings, @ticks)
  // The ticks go port by port, so Back one can't leave one at an island after the boat is back.
  // allow(slow-guard): one morning's bookings are few.
  claim are_waved_by_port(@bookings, @ticks)
  // A waved vehicle stays where it stands, and keeps its tick.
  claim every method except [wave_on, back_one, rub_out_ticks, start_again, restore_with_ticks] {
    keeps_waved(old self, self)
  }

pub Booking is Json
pub Plan is Json

fn length_in(booking: Booking, lane: Lane, crossing: Port) -> Meters {
  if booking.place == :aboard(lane) and booking.vehicle.is_on(crossing) {
    booking.vehicle.full_length()
  } else {
    0.0
  }
}

pub fn length_taken(bookings: [Booking], lane: Lane, crossing: Port) -> Meters {
  bookings.sum(booking => length_in(booking, lane, crossing))
}

pub fn Booking.boards_before(self, other: Booking) -> Bool {
  @vehicle.boards_at.call < other.vehicle.boards_at.call
}

pub spec fn stand_by_port(bookings: [Booking]) -> Bool {
  every later in 0..bookings.size {
    every earlier in 0..later {
      if bookings[earlier].place == bookings[later].place and bookings[later].place != :quay {
        bookings[earlier].vehicle.boards_at.call <= bookings[later].vehicle.boards_at.call
      }
    }
  }
}

// A vehicle with no tick comes after all those that have one.
fn turn_of(id: Int, ticks: [Int]) -> Size { ticks.find(id) else ticks.size }

spec fn stand_in_turn(bookings: [Booking], ticks: [Int]) -> Bool {
  every later in 0..bookings.size {
    every earlier in 0..later {
      if bookings[earlier].place == bookings[later].place {
        turn_of(bookings[earlier].id, ticks) <= turn_of(bookings[later].id, ticks)
      }
    }
  }
}

spec fn are_waved_by_port(bookings: [Booking], ticks: [Int]) -> Bool {
  every first in bookings {
    every second in bookings {
      if first.place != :quay and first.vehicle.boards_at.call < second.vehicle.boards_at.call {
        turn_of(first.id, ticks) <= turn_of(second.id, ticks)
      }
    }
  }
}

// Nobody has a tick while a vehicle that has a lane and boards at an earlier port has none.
pub proof fn nobody_is_sailed_without(plan: Plan, waved: Booking, other: Booking) {
  require plan.bookings.has(waved), plan.bookings.has(other), plan.ticks.has(waved.id)
  claim if other.place != :quay and other.vehicle.boards_at.call < waved.vehicle.boards_at.call {
    plan.ticks.has(other.id)
  }
}

spec fn keeps_lanes(before: Plan, bookings: [Booking]) -> Bool {
  every was in before.bookings {
    if before.ticks.has(was.id) {
      any it in bookings {
        it.id == was.id and it.place == was.place and it.vehicle.boards_at == was.vehicle.boards_at
      }
    }
  }
}

// Whether the same vehicles are ticked, in the same order and lanes, and at the same ports.
pub spec fn keeps_waved(before: Plan, after: Plan) -> Bool {
  after.ticks == before.ticks and keeps_lanes(before, after.bookings)
}

spec fn stands_ahead(plan: Plan, id: Int, other_id: Int) -> Bool {
  any at, other in plan.bookings {
    other.id == other_id
      and any it in plan.bookings[..at] { it.id == id and it.place == other.place }
  }
}

// This is what `keeps_waved` means on the real deck. A waved vehicle has ahead of it just those
// that it had before, and they all drove aboard before it did.
pub proof fn stays_where_it_stands(before: Plan, after: Plan, waved: Int, other: Int) {
  require keeps_waved(before, after), before.ticks.has(waved)
  claim stands_ahead(after, other, waved) == stands_ahead(before, other, waved)
  claim if stands_ahead(after, other, waved) {
    any turn, id in after.ticks { id == waved and after.ticks[..turn].has(other) }
  }
}

pub fn Plan.new() -> Plan { Plan { bookings: [], next_id: 1 } }

pub fn Plan.find(self, id: Int) -> Booking? { @bookings.first_where(booking => booking.id == id) }

fn Plan.position_of(self, id: Int) -> Size? { @bookings.find_where(booking => booking.id == id) }

pub fn Plan.is_waved(self, id: Int) -> Bool { @ticks.has(id) }

pub spec fn has_sailed_from(plan: Plan, port: Port) -> Bool {
  any it in plan.bookings {
    plan.ticks.has(it.id) and it.vehicle.boards_at.call > port.call
  }
}

// A tick at an island means that the boat has left the ports before it.
pub fn Plan.has_left(self, port: Port) -> Bool {
  claim result == has_sailed_from(self, port)

  @bookings.any(it => it.vehicle.boards_at.call > port.call and @is_waved(it.id))
}

// Whether a booking gives a lane to a vehicle that the boat has sailed without.
spec fn comes_too_late(plan: Plan, wanted: Booking) -> Bool {
  wanted.place != :quay
    and not plan.ticks.has(wanted.id)
    and has_sailed_from(plan, wanted.vehicle.boards_at)
}

// The vehicles in a lane from bow to stern, or those on the quay.
pub fn Plan.queue(self, place: Place) -> List<Booking> {
  @bookings.filter(booking => booking.place == place)
}

// Those who board at a port, and have no lane.
pub fn Plan.left_at(self, port: Port) -> List<Booking> {
  @bookings.filter(it => it.place == :quay and it.vehicle.boards_at == port)
}

// Those who are in a lane on one crossing, from bow to stern.
pub fn Plan.carried(self, lane: Lane, crossing: Port) -> List<Booking> {
  @bookings.filter(it => it.place == :aboard(lane) and it.vehicle.is_on(crossing))
}

pub fn Plan.length_left(self, lane: Lane, crossing: Port) -> Meters {
  claim result == lane.length - @carried(lane, crossing).sum(it => it.vehicle.full_length())
  claim result >= 0.0

  lane.length - length_taken(@bookings, lane, crossing)
}

spec fn length_of_others(bookings: [Booking], id: Int, lane: Lane, crossing: Port) -> Meters {
  bookings.sum(it => {
    is_there = it.place == :aboard(lane) and it.vehicle.is_on(crossing)
    if it.id != id and is_there { it.vehicle.full_length() } else { 0.0 }
  })
}

// Whether a vehicle could join all the others in a place, worded apart from the code that decides.
spec fn would_fit(bookings: [Booking], id: Int, vehicle: Vehicle, place: Place) -> Bool {
  :aboard(lane) = place else return true
  vehicle.is_low_enough_for(lane) and every crossing: Port {
    others = length_of_others(bookings, id, lane, crossing)
    if vehicle.is_on(crossing) { others + vehicle.full_length() <= lane.length }
  }
}

// Whether a refusal tells the truth about the booking that was wanted.
spec fn is_true_reason(refusal: Refusal, bookings: [Booking], wanted: Booking) -> Bool {
  match refusal {
    :too_tall(lane) => wanted.place == :aboard(lane) and not wanted.vehicle.is_low_enough_for(lane)
    :too_long(lane, crossing, over_by) => {
      others = length_of_others(bookings, wanted.id, lane, crossing)
      is_worst = every other: Port {
        rivals = length_of_others(bookings, wanted.id, lane, other)
        if wanted.vehicle.is_on(other) {
          rivals < others or (rivals == others and other.call >= crossing.call)
        }
      }

      wanted.place == :aboard(lane)
        and wanted.vehicle.is_on(crossing)
        and is_worst
        and over_by > 0.0
        and others + wanted.vehicle.full_length() == lane.length + over_by
    }
    :not_booked | :has_a_lane | :boat_has_left(_) | :waved(_) => false
    :out_of_order | :of_the_other(_, _) => false
  }
}

// The one rule that both a move and the advice given before it have to follow.
pub spec fn is_allowed(plan: Plan, id: Int, place: Place) -> Bool {
  any it in plan.bookings {
    it.id == id
      and not plan.ticks.has(id)
      and not comes_too_late(plan, Booking { ..it, place })
      and would_fit(plan.bookings, id, it.vehicle, place)
  }
}

// Whether a move puts `mover` ahead of `other`, which is in the place that it's going to. In a lane
// their ports decide, and what the move asks for only counts if they board at the same one.
spec fn goes_ahead(plan: Plan, move: Move, mover: Booking, other: Booking) -> Bool {
  (own, others) = (mover.vehicle.boards_at, other.vehicle.boards_at)
  if move.to != :quay and own != others { return own.call < others.call }
  any at, it in plan.bookings {
    it.id == move.ahead_of and it.id != move.id and plan.bookings[at..].has(other)
  }
}

// Whether `waved` has a tick, and the move would move it or put another ahead of it in its lane.
spec fn disturbs(plan: Plan, move: Move, waved: Booking) -> Bool {
  is_passed = any it in plan.bookings { it.id == move.id and goes_ahead(plan, move, it, waved) }

  plan.bookings.has(waved)
    and plan.ticks.has(waved.id)
    and (waved.id == move.id or (waved.place == move.to and is_passed))
}

spec fn can_make(plan: Plan, move: Move) -> Bool {
  is_allowed(plan, move.id, move.to) and every it in plan.bookings { not disturbs(plan, move, it) }
}

// That the boat has left comes before any other reason, and a waved vehicle before a lack of room.
spec fn is_why_not(refusal: Refusal, plan: Plan, move: Move) -> Bool {
  if refusal is :waved(waved) and not disturbs(plan, move, waved) { return false }
  every it in plan.bookings {
    wanted = Booking { ..it, place: move.to }
    if it.id == move.id {
      if comes_too_late(plan, wanted) {
        refusal == :boat_has_left(it.vehicle.boards_at)
      } else if refusal is not :waved(_) {
        is_true_reason(refusal, plan.bookings, wanted)
          and every other in plan.bookings { not disturbs(plan, move, other) }
      }
    }
  }
}

fn Plan.room_for(self, booking: Booking, lane: Lane, crossing: Port) -> Meters {
  @length_left(lane, crossing) + length_in(booking, lane, crossing)
}

// Says why `wanted` can't take the place of `booking`, which is in the plan, or none if it can.
fn Plan.refusal(self, booking: Booking, wanted: Booking) -> Refusal? {
  proved require @bookings.has(booking) and wanted.id == booking.id
  claim (result is none) == would_fit(@bookings, booking.id, wanted.vehicle, wanted.place)
  claim if result is some(refusal) { is_true_reason(refusal, @bookings, wanted) }

  :aboard(lane) = wanted.place else return none
  proof others_take_the_rest(@bookings, booking, lane)
  if not wanted.vehicle.is_low_enough_for(lane) { return :too_tall(lane) }

  var worst = wanted.vehicle.boards_at
  for crossing in Port.all {
    is_tighter = @room_for(booking, lane, crossing) < @room_for(booking, lane, worst)
    if wanted.vehicle.is_on(crossing) and is_tighter { worst = crossing }
  }

  room = @room_for(booking, lane, worst)
  needed = wanted.vehicle.full_length()
  if needed > room { :too_long(lane, worst, needed - room) } else { none }
}

// How many of the bookings stay listed before `mover`, when it makes a move.
fn Plan.landing(self, move: Move, mover: Booking) -> Size {
  proved require @bookings.has(mover) and mover.id == move.id
  claim result <= @bookings.size
  claim every at, it in @bookings {
    if it.place == move.to { (at >= result) == goes_ahead(self, move, mover, it) }
  }

  asked =
    @bookings.find_where(it => it.id == move.ahead_of and it.id != move.id) else @bookings.size
  if move.to == :quay { return asked }

  last_earlier = @bookings.find_last_where(it => it.place == move.to and it.boards_before(mover))
  if last_earlier is some(at) and at >= asked { return at + 1 }
  first_later = @bookings.find_where(it => it.place == move.to and mover.boards_before(it))
  min(asked, first_later else asked)
}

// The first waved vehicle that a move would put another ahead of.
fn Plan.waved_behind(self, move: Move, mover: Booking) -> Booking? {
  proved require @bookings.has(mover) and mover.id == move.id

  @bookings[@landing(move, mover)..].first_where(it => it.place == move.to and @is_waved(it.id))
}

// Says why a move would be refused, or none if it wouldn't.
pub fn Plan.refusal_to_move(self, move: Move) -> Refusal? {
  claim (result is none) == can_make(self, move)
  claim if result is some(refusal) { is_why_not(refusal, self, move) }

  booking = @find(move.id) else return :not_booked
  if @is_waved(booking.id) { return :waved(booking) }
  port = booking.vehicle.boards_at
  if move.to != :quay and @has_left(port) { return :boat_has_left(port) }
  if @waved_behind(move, booking) is some(waved) { return :waved(waved) }
  @refusal(booking, Booking { ..booking, place: move.to })
}

// A new booking waits on the quay. Returns its id.
pub fn Plan.book(edit self, vehicle: Vehicle) -> Int {
  claim @bookings == old @bookings + [Booking { id: result, vehicle, place: :quay }]
  claim old @next_id <= result < @next_id

  id = @next_id
  @next_id += 1
  @bookings.push(Booking { id, vehicle, place: :quay })
  id
}

pub fn Plan.move(edit self, move: Move) {
  // A move is refused just when it wouldn't fit, comes too late or would disturb a waved vehicle,
  // as `refusal_to_move` said. A refusal gives a true reason, and leaves the order as it was.
  claim succeeds == can_make(old self, move)
  claim if fails refusal { is_why_not(refusal, old self, move) }
  claim if fails { identical(self, old self) }

  // The vehicle arrives whole, and all the others keep their places and their order.
  claim every it in old @bookings {
    if succeeds and it.id == move.id { @bookings.has(Booking { ..it, place: move.to }) }
  }

  claim @bookings.filter(it => it.id != move.id) == (old @bookings).filter(it => it.id != move.id)

  // It lands at the nearest position to the one asked for that keeps the order of ports.
  claim every at, mover in @bookings {
    every other_at, other in @bookings {
      if succeeds and mover.id == move.id and other_at != at and other.place == move.to {
        (at < other_at) == goes_ahead(old self, move, mover, other)
      }
    }
  }

  if @refusal_to_move(move) is some(refusal) { fail refusal }

  from = @position_of(move.id) else panic("a move that isn't refused is of a booking")
  moved = Booking { ..@bookings[from], place: move.to }
  prove every lane in Lane.all {
    every crossing in Port.all {
      length_taken(@bookings, lane, crossing)
          - length_in(@bookings[from], lane, crossing)
          + length_in(moved, lane, crossing)
        <= lane.length
    }
  } by {
    others_take_the_rest(@bookings, @bookings[from], lane)
  }

  at = @landing(move, @bookings[from])
  _ = @bookings.remove(from)
  prove @bookings.filter(it => it.id != move.id) == (old @bookings).filter(it => it.id != move.id)
  insert_at(edit @bookings, moved, if at > from { at - 1 } else { at })
}

fn insert_at(edit bookings: List<Booking>, booking: Booking, at: Size) {
  require at <= bookings.size
  claim bookings.filter(it => it.id != booking.id)
    == (old bookings).filter(it => it.id != booking.id)

  bookings.insert(at, booking)
}

// The bookings as they would be once two of them had each taken the other's position.
spec fn exchanged(bookings: [Booking], first: Booking, second: Booking) -> [Booking] {
  bookings.map(it => {
    if it.id == first.id {
      Booking { ..second, place: first.place }
    } else if it.id == second.id {
      Booking { ..first, place: second.place }
    } else {
      it
    }
  })
}

// The reasons come in the same order as for a move. Where both vehicles have one of a kind, it's
// put down to the first.
spec fn is_why_not_exchanged(
  refusal: Refusal?,
  plan: Plan,
  first: Booking,
  second: Booking,
) -> Bool {
  after = exchanged(plan.bookings, first, second)
  first_moved = Booking { ..first, place: second.place }
  second_moved = Booking { ..second, place: first.place }
  if comes_too_late(plan, first_moved) {
    refusal == Refusal.boat_has_left(first.vehicle.boards_at)
  } else if comes_too_late(plan, second_moved) {
    refusal == Refusal.of_the_other(second, :boat_has_left(second.vehicle.boards_at))
  } else if plan.ticks.has(first.id) {
    refusal == Refusal.waved(first)
  } else if plan.ticks.has(second.id) {
    refusal == Refusal.waved(second)
  } else if not would_fit(after, first.id, first.vehicle, second.place) {
    refusal is some(why) and is_true_reason(why, after, first_moved)
  } else if not would_fit(after, second.id, second.vehicle, first.place) {
    refusal is some(:of_the_other(it, why))
      and it == second
      and is_true_reason(why, after, second_moved)
  } else {
    refusal is none
  }
}

// The order of ports is only the reason if there's no other.
spec fn is_why_not_swapped(refusal: Refusal?, plan: Plan, first: Booking, second: Booking) -> Bool {
  is_in_order = stand_by_port(exchanged(plan.bookings, first, second))
  if is_why_not_exchanged(none, plan, first, second) and not is_in_order {
    refusal == Refusal.out_of_order or refusal == Refusal.of_the_other(second, :out_of_order)
  } else {
    is_why_not_exchanged(refusal, plan, first, second)
  }
}

// Says why a vehicle wouldn't fit where `leaver` stands, once that has gone, or none if it would.
fn Plan.refusal_to_replace(self, leaver: Booking, comer: Booking) -> Refusal? {
  proved require @bookings.has(leaver) and @bookings.has(comer)
  spec after = exchanged(@bookings, comer, leaver)
  claim (result is none) == would_fit(after, comer.id, comer.vehicle, leaver.place)
  claim if result is some(refusal) {
    is_true_reason(refusal, after, Booking { ..comer, place: leaver.place })
  }

  proof meets_the_others(self, comer, leaver)
  if comer.place == leaver.place { return none }
  @refusal(leaver, Booking { ..leaver, vehicle: comer.vehicle })
}

fn Plan.is_too_late(self, booking: Booking, place: Place) -> Bool {
  place != :quay and not @is_waved(booking.id) and @has_left(booking.vehicle.boards_at)
}

// Says why either of two vehicles can't go to the other's place, or none if both can.
fn Plan.refusal_to_exchange(self, first: Booking, second: Booking) -> Refusal? {
  proved require @bookings.has(first) and @bookings.has(second)
  claim is_why_not_exchanged(result, self, first, second)

  proof exchanges_either_way(@bookings, first, second)
  if @is_too_late(first, second.place) { return :boat_has_left(first.vehicle.boards_at) }
  if @is_too_late(second, first.place) {
    return :of_the_other(second, :boat_has_left(second.vehicle.boards_at))
  }

  if @is_waved(first.id) { return :waved(first) }
  if @is_waved(second.id) { return :waved(second) }
  if @refusal_to_replace(second, first) is some(refusal) { return refusal }
  :of_the_other(second, try @refusal_to_replace(first, second))
}

// Whether one of the bookings is in a lane, behind one who boards later or ahead of one who boards
// earlier.
fn is_out_of_order(bookings: [Booking], at: Size) -> Bool {
  require at < bookings.size

  booking = bookings[at]
  if booking.place == :quay { return false }
  bookings[..at].any(it => it.place == booking.place and booking.boards_before(it))
    or bookings[at + 1..].any(it => it.place == booking.place and it.boards_before(booking))
}

// Each of two vehicles takes the other's position, in a lane or in the quay's queue.
pub fn Plan.swap(edit self, id: Int, other_id: Int) {
  // A swap moves both vehicles or neither, and each arrives whole just where the other was.
  claim if fails { identical(self, old self) }
  claim every first in old @bookings {
    every second in old @bookings {
      if succeeds and first.id == id and second.id == other_id {
        @bookings == exchanged(old @bookings, first, second)
      }
    }
  }

  // Everyone else has the same place and the same order.
  claim @bookings.filter(it => it.id != id and it.id != other_id)
    == (old @bookings).filter(it => it.id != id and it.id != other_id)

  // It's refused just when there's a reason, and gives the right one.
  spec are_booked =
    (old @bookings).any(it => it.id == id) and (old @bookings).any(it => it.id == other_id)
  claim are_booked or fails Refusal.not_booked
  claim every first in old @bookings {
    every second in old @bookings {
      if first.id == id and second.id == other_id {
        if fails refusal {
          is_why_not_swapped(refusal, old self, first, second)
        } else {
          is_why_not_swapped(none, old self, first, second)
        }
      }
    }
  }

  at = @position_of(id) else fail Refusal.not_booked
  other_at = @position_of(other_id) else fail Refusal.not_booked
  (first, second) = (@bookings[at], @bookings[other_at])
  if @refusal_to_exchange(first, second) is some(refusal) { fail refusal }

  var swapped = copy @bookings
  swapped[at] = Booking { ..second, place: first.place }
  swapped[other_at] = Booking { ..first, place: second.place }
  prove swapped == exchanged(@bookings, first, second)
  if is_out_of_order(swapped, other_at) { fail Refusal.out_of_order }
  if is_out_of_order(swapped, at) { fail Refusal.of_the_other(second, :out_of_order) }
  proof meets_the_others(self, first, second)
  proof meets_the_others(self, second, first)
  proof leaves_the_rest(@bookings, first, second)
  @bookings = swapped
}

spec fn is_no_bigger(vehicle: Vehicle, other: Vehicle) -> Bool {
  vehicle.full_length() <= other.full_length() and vehicle.full_height() <= other.full_height()
}

spec fn goes_no_further(vehicle: Vehicle, other: Vehicle) -> Bool {
  vehicle.boards_at == other.boards_at and vehicle.island.call <= other.island.call
}

spec fn changes_port_in_lane(booking: Booking, vehicle: Vehicle) -> Bool {
  booking.place != :quay and vehicle.boards_at != booking.vehicle.boards_at
}

// Corrects a booking's details. That's refused if it would no longer fit where it stands, or if it
// has a lane and would board elsewhere.
pub fn Plan.amend(edit self, id: Int, vehicle: Vehicle) {
  // Every other amendment is accepted.
  claim every it in old @bookings {
    if it.id == id {
      succeeds
        == (would_fit(old @bookings, id, vehicle, it.place)
          and not changes_port_in_lane(it, vehicle))
    }
  }

  claim if succeeds { (old @bookings).any(it => it.id == id) }
  claim every it in old @bookings {
    if it.id == id and fails refusal {
      if changes_port_in_lane(it, vehicle) {
        refusal == :has_a_lane
      } else {
        is_true_reason(refusal, old @bookings, Booking { ..it, vehicle })
      }
    }
  }

  // However full its lane is, a vehicle can be put right if it gets no bigger and goes no further.
  claim every it in old @bookings {
    if it.id == id and is_no_bigger(vehicle, it.vehicle) and goes_no_further(vehicle, it.vehicle) {
      succeeds
    }
  }

  claim if fails { identical(self, old self) }
  claim if succeeds {
    @bookings == (old @bookings).map(it => if it.id == id { Booking { ..it, vehicle } } else { it })
  }

  at = @position_of(id) else fail Refusal.not_booked
  amended = Booking { ..@bookings[at], vehicle }
  is_another_port = vehicle.boards_at != @bookings[at].vehicle.boards_at
  if amended.place != :quay and is_another_port { fail Refusal.has_a_lane }
  if @refusal(@bookings[at], amended) is some(refusal) { fail refusal }
  @bookings[at] = amended
}

pub fn Plan.cancel(edit self, id: Int) {
  claim fails == (old @ticks).has(id)
  claim if fails refusal { refusal is :waved(it) and it.id == id and @bookings.has(it) }
  claim if fails { identical(self, old self) }
  claim if succeeds { @bookings == (old @bookings).filter(it => it.id != id) }

  if @find(id) is some(booking) and @is_waved(id) { fail Refusal.waved(booking) }
  @bookings.retain(it => it.id != id)

  // The prover finds this by itself, but only after a long search.
  prove every lane in Lane.all {
    every crossing in Port.all { length_taken(@bookings, lane, crossing) <= lane.length }
  } by {
    fewer_take_no_more(old @bookings, id, lane)
  }
}

// Whether `others` would lose a waved vehicle, change its lane or port, or put a later one ahead.
fn is_displaced(waved: Booking, others: [Booking], ticks: [Int]) -> Bool {
  at = others.find_where(it => it.id == waved.id and it.place == waved.place) else return true
  if others[at].vehicle.boards_at != waved.vehicle.boards_at { return true }
  turn = turn_of(waved.id, ticks)
  others[..at].any(it => it.place == waved.place and turn_of(it.id, ticks) > turn)
}

// Goes back to the bookings that this plan had at another time, for Undo and Redo. Its ticks stay
// as they are, and the ids that it has given out stay used.
pub fn Plan.restore(edit self, other: Plan) {
  spec is_too_late = any it in other.bookings { comes_too_late(old self, it) }
  claim succeeds
    == (not is_too_late
      and keeps_lanes(old self, other.bookings)
      and stand_in_turn(other.bookings, old @ticks))
  claim if fails refusal { is_too_late == (refusal is :boat_has_left(_)) }
  claim if fails { identical(self, old self) } else { @bookings == other.bookings }

  late = other.bookings.first_where(it => {
    it.place != :quay and not @is_waved(it.id) and @has_left(it.vehicle.boards_at)
  })

  if late is some(booking) { fail StepRefusal.boat_has_left(booking) }
  displaced = @bookings.filter(it => @is_waved(it.id) and is_displaced(it, other.bookings, @ticks))
  if not displaced.is_empty() { fail StepRefusal.waved(displaced) }
  @bookings = other.bookings
  @next_id = max(@next_id, other.next_id)
}

// The same for the eraser's steps, which bring back the ticks too, unless they're not as `left`.
pub fn Plan.restore_with_ticks(edit self, other: Plan, left: [Int]) {
  claim succeeds == (old @ticks == left)
  claim if fails { identical(self, old self) }
  claim if succeeds { @bookings == other.bookings and @ticks == other.ticks }

  if @ticks != left {
    since = @bookings.filter(it => @ticks.find(it.id) is some(turn) and left.get(turn) != it.id)
    fail if since.is_empty() { StepRefusal.tick_taken_back } else { StepRefusal.waved(since) }
  }

  @bookings = other.bookings
  @ticks = other.ticks
  @next_id = max(@next_id, other.next_id)
}

// Rubs out every booking, and books the vehicles of another plan into the same places.
pub fn Plan.start_again(edit self, fresh: Plan) {
  claim @bookings.size == fresh.bookings.size and @ticks.is_empty()
  claim every at, it in fresh.bookings {
    @bookings[at].vehicle == it.vehicle and @bookings[at].place == it.place
  }

  // None of them can be taken for a booking that this plan has ever had.
  claim every it in @bookings { it.id >= old @next_id }

  (first_id, count) = (@next_id, fresh.bookings.size)
  @bookings = List.filled_by(count, at => Booking { ..fresh.bookings[at], id: first_id + at })
  prove every lane in Lane.all {
    every crossing in Port.all {
      length_taken(@bookings, lane, crossing) == length_taken(fresh.bookings, lane, crossing)
    }
  } by {
    take_the_same_length(@bookings, fresh.bookings, lane)
  }

  @next_id = first_id + count
  @ticks.clear()
}

// Ticks a vehicle off, if it's the first in its lane that has no tick and the earlier ports are
// done. It may not be its turn, if another tab has only just written in the book.
pub fn Plan.wave_on(edit self, id: Int) {
  spec is_its_turn = any at, it in old @bookings {
    it.id == id
      and it.place != :quay
      and not (old @ticks).has(id)
      and every ahead in (old @bookings)[..at] {
        ahead.place != it.place or (old @ticks).has(ahead.id)
      }
      and every other in old @bookings {
        is_earlier = other.vehicle.boards_at.call < it.vehicle.boards_at.call
        if other.place != :quay and is_earlier { (old @ticks).has(other.id) }
      }
  }

  claim if is_its_turn { @ticks == old @ticks + [id] } else { @ticks == old @ticks }
  claim @bookings == old @bookings

  booking = @find(id) else return
  if @bookings.any(it => it.place != :quay and it.boards_before(booking) and not @is_waved(it.id)) {
    return
  }

  place = booking.place
  first = @bookings.first_where(it => it.place == place and not @is_waved(it.id))
  if place != :quay and first?.id == id { @ticks.push(id) }
}

// Takes back the tick that was given most recently.
pub fn Plan.back_one(edit self) {
  claim @ticks == (old @ticks)[..max(old @ticks.size - 1, 0)] and @bookings == old @bookings

  _ = @ticks.pop()
}

pub fn Plan.rub_out_ticks(edit self) {
  claim @ticks.is_empty() and @bookings == old @bookings

  @ticks.clear()
}
