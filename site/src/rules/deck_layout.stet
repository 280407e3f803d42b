// Where things go in the drawing of the deck, which has the bow at the top. One unit is a tenth of
// a meter.
import ./boat { Lane, Meters, Place }
import ./moves
import ./plans { Booking, Move, Plan }

pub const width = 170
pub const lane_width = 38
pub const amidships = 184
pub const quay_top = 342

// Vehicles on the quay are drawn side on and at half size, in rows.
const quay_row_height = 19
const quay_gap = 6
const first_quay_row = quay_top + 14

pub table lane_center(lane: Lane) -> Int {
  :port      => 47
  :middle    => 85
  :starboard => 123
}

pub fn units(length: Meters) -> Int { length.units }

pub fn lane_top(lane: Lane) -> Int { amidships - units(lane.length) / 2 }

// `x` and `y` are the middle of the vehicle's front bumper.
pub data Spot { booking: Booking, x: Int, y: Int }

fn lane_spots(plan: Plan, lane: Lane) -> List<Spot> {
  claim result.map(spot => spot.booking) == plan.bookings.filter(it => it.place == :aboard(lane))

  var spots = List<Spot>(), y = lane_top(lane)
  for booking in plan.queue(:aboard(lane)) {
    spots.push(Spot { booking, x: lane_center(lane), y })
    y += units(booking.vehicle.full_length())
  }

  spots
}

fn quay_spots(plan: Plan) -> List<Spot> {
  claim result.map(spot => spot.booking) == plan.bookings.filter(it => it.place == :quay)

  var spots = List<Spot>(), x = quay_gap, y = first_quay_row
  for booking in plan.queue(:quay) {
    length = units(booking.vehicle.full_length()) / 2
    if x > quay_gap and x + length > width - quay_gap {
      x = quay_gap
      y += quay_row_height
    }

    spots.push(Spot { booking, x, y })
    x += length + quay_gap
  }

  spots
}

// They're in the order of booking, which a move doesn't change, so that the browser can slide each
// from its old spot to its new one.
pub fn all_spots(plan: Plan) -> List<Spot> {
  // Every booked vehicle is drawn exactly once.
  claim is_permutation(result.map(spot => spot.booking), plan.bookings)

  spots = Lane.all.flat_map(lane => lane_spots(plan, lane)) + quay_spots(plan)
  spots.sorted_by(spot => spot.booking.id)
}

// The drawing grows with the crowd on the quay.
pub fn height(plan: Plan) -> Int { (quay_spots(plan).last()?.y else first_quay_row) + 20 }

fn nearest_quay_row(y: Int) -> Int { (y - first_quay_row + quay_row_height / 2) / quay_row_height }

// A vehicle from the deck joins the end of the queue. One that's already waiting goes where it's
// put.
fn move_on_quay(plan: Plan, id: Int, x: Int, y: Int) -> Move {
  if plan.find(id)?.place != Place.quay { return Move { id, to: :quay } }

  ahead = quay_spots(plan).count(spot => {
    middle = spot.x + units(spot.booking.vehicle.full_length()) / 4
    spot.booking.id != id and (nearest_quay_row(spot.y), middle) < (nearest_quay_row(y), x)
  })

  moves.to_position(plan, id, :quay, ahead)
}

// The move that puts a vehicle down at a point, or none if the point is off the drawing.
pub fn move_to_point(plan: Plan, id: Int, x: Int, y: Int) -> Move? {
  // Every drop on the drawing moves the vehicle in hand, and only one on the quay puts it ashore.
  claim (result is not none) == (0 <= x <= width and 0 <= y <= height(plan))
  claim if result is some(move) { move.id == id and (move.to == :quay) == (y >= quay_top) }

  if not (0 <= x <= width and 0 <= y <= height(plan)) { return none }
  if y >= quay_top { return move_on_quay(plan, id, x, y) }

  lane = try Lane.all.min_by(it => (lane_center(it) - x).abs())
  ahead = lane_spots(plan, lane).count(spot => {
    spot.booking.id != id and spot.y + units(spot.booking.vehicle.full_length()) / 2 < y
  })

  moves.to_position(plan, id, :aboard(lane), ahead)
}
