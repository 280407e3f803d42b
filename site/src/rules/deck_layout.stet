// Where things go in the drawing of the deck, which has the bow at the top. One unit is a tenth of
// a meter.
import ./boat { Lane, Meters, Place, Port }
import ./moves
import ./plans { Booking, Move, Plan }
import ./scenes { Scene }

part proofs/deck_layout

pub const width = 170
pub const lane_width = 38
pub const amidships = 184
pub const quay_top = 342

// Vehicles on the quay are drawn side on and at half size, in rows.
const quay_row_height = 19
const quay_gap = 6
const first_quay_row = quay_top + 14

pub table lane_center(lane: Lane) -> Int {
  :port      => 47
  :middle    => 85
  :starboard => 123
}

pub fn units(length: Meters) -> Int { length.units }

pub fn lane_top(lane: Lane) -> Int { amidships - units(lane.length) / 2 }

// `x` and `y` are the middle of the vehicle's front bumper.
pub data Spot { booking: Booking, x: Int, y: Int }

fn lane_spots(plan: Plan, lane: Lane, crossing: Port) -> List<Spot> {
  claim result.map(spot => spot.booking)
    == plan.bookings.filter(it => it.place == :aboard(lane) and it.vehicle.is_on(crossing))

  var spots = List<Spot>(), y = lane_top(lane)
  for booking in plan.carried(lane, crossing) {
    spots.push(Spot { booking, x: lane_center(lane), y })
    y += units(booking.vehicle.full_length())
  }

  spots
}

// The quay is read in rows, each from left to right.
spec fn is_drawn_before(spot: Spot, other: Spot) -> Bool {
  spot.y < other.y or (spot.y == other.y and spot.x < other.x)
}

spec fn position_in(bookings: [Booking], booking: Booking) -> Int {
  bookings.find(booking) else bookings.size
}

// Of any two that have no lane, the one that's ahead in the queue is drawn first.
spec fn keeps_the_queue(plan: Plan, spots: [Spot]) -> Bool {
  every spot in spots {
    every other in spots {
      if spot.booking.place == :quay and other.booking.place == :quay {
        is_drawn_before(spot, other)
          == (position_in(plan.bookings, spot.booking) < position_in(plan.bookings, other.booking))
      }
    }
  }
}

// Joiners who have a lane come first.
fn quay_spots(plan: Plan, scene: Scene) -> List<Spot> {
  claim is_permutation(
    result.map(spot => spot.booking),
    plan.bookings.filter(it => scene.has_on_its_quay(it)),
  )

  claim keeps_the_queue(plan, result)

  var spots = List<Spot>(), x = quay_gap, y = first_quay_row
  with_a_lane = plan.bookings.filter(it => it.place != :quay and scene.has_on_its_quay(it))
  queued = plan.bookings.filter(it => it.place == :quay and scene.has_on_its_quay(it))
  proof filter_keeps_order(plan.bookings, it => it.place == :quay and scene.has_on_its_quay(it))
  waiting = with_a_lane + queued
  for at, booking in waiting {
    invariant spots.map(spot => spot.booking) == waiting[..at]
    invariant every later in 0..spots.size {
      every earlier in 0..later { is_drawn_before(spots[earlier], spots[later]) }
    }

    invariant every spot in spots { spot.y < y or (spot.y == y and spot.x < x) }

    length = units(booking.vehicle.full_length()) / 2
    if x > quay_gap and x + length > width - quay_gap {
      x = quay_gap
      y += quay_row_height
    }

    spots.push(Spot { booking, x, y })
    x += length + quay_gap
  }

  spots
}

// They're in the order of booking, which a move doesn't change, so that the browser can slide each
// from its old spot to its new one.
pub fn all_spots(plan: Plan, scene: Scene) -> List<Spot> {
  // Each vehicle in the scene is drawn exactly once, and no other is.
  claim is_permutation(
    result.map(spot => spot.booking),
    plan.bookings.filter(it => scene.shows(it)),
  )

  // Those who have no lane are drawn in the order of the quay's queue.
  claim keeps_the_queue(plan, result)

  spots =
    Lane.all.flat_map(lane => lane_spots(plan, lane, scene.crossing())) + quay_spots(plan, scene)
  spots.sorted_by(spot => spot.booking.id)
}

// The drawing grows with the crowd on the quay.
pub fn height(plan: Plan, scene: Scene) -> Int {
  (quay_spots(plan, scene).last()?.y else first_quay_row) + 20
}

fn nearest_quay_row(y: Int) -> Int { (y - first_quay_row + quay_row_height / 2) / quay_row_height }

// The move that leaves `ahead` of the others in `row` before a vehicle. If that's how they're drawn
// already it stays put, and doesn't change places with any that aren't drawn.
fn move_in_row(plan: Plan, id: Int, place: Place, row: [Spot], ahead: Int) -> Move {
  claim result.id == id and result.to == place

  if row.get(ahead)?.booking is some(it) and it.id == id and it.place == place {
    return moves.staying_put(plan, it)
  }

  Move { id, to: place, ahead_of: row.filter(it => it.booking.id != id).get(ahead)?.booking.id }
}

spec fn waits_with_a_lane(plan: Plan, scene: Scene, id: Int) -> Bool {
  any it in plan.bookings {
    it.id == id and it.place != :quay and scene.has_on_its_quay(it)
  }
}

// A vehicle from the deck joins the end of the queue. One that's already waiting goes where it's
// put, unless it's a joiner with a lane, which it keeps.
fn move_on_quay(plan: Plan, scene: Scene, id: Int, x: Int, y: Int) -> Move {
  booking = plan.find(id) else return Move { id, to: :quay }
  if not scene.has_on_its_quay(booking) { return Move { id, to: :quay } }
  if booking.place != :quay { return moves.staying_put(plan, booking) }

  row = quay_spots(plan, scene).filter(spot => spot.booking.place == :quay)
  ahead = row.count(spot => {
    middle = spot.x + units(spot.booking.vehicle.full_length()) / 4
    spot.booking.id != id and (nearest_quay_row(spot.y), middle) < (nearest_quay_row(y), x)
  })

  move_in_row(plan, id, :quay, row, ahead)
}

// The move that puts a vehicle down at a point, or none if the point is off the drawing.
pub fn move_to_point(plan: Plan, scene: Scene, id: Int, x: Int, y: Int) -> Move? {
  // Every drop on the drawing moves the vehicle in hand, and only one on the quay puts it ashore.
  claim (result is not none) == (0 <= x <= width and 0 <= y <= height(plan, scene))
  claim if result is some(move) {
    move.id == id
      and (move.to == :quay) == (y >= quay_top and not waits_with_a_lane(plan, scene, id))
  }

  if not (0 <= x <= width and 0 <= y <= height(plan, scene)) { return none }
  if y >= quay_top { return move_on_quay(plan, scene, id, x, y) }

  lane = try Lane.all.min_by(it => (lane_center(it) - x).abs())
  row = lane_spots(plan, lane, scene.crossing())
  ahead = row.count(spot => {
    spot.booking.id != id and spot.y + units(spot.booking.vehicle.full_length()) / 2 < y
  })

  move_in_row(plan, id, :aboard(lane), row, ahead)
}
