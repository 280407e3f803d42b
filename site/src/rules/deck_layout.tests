import ./helpers { Entry, plan_of_visitors }

fn spots_in(plan: Plan, lane: Lane) -> List<Spot> {
  all_spots(plan).filter(it => it.booking.place == :aboard(lane)).sorted_by(it => it.y)
}

fn drawn_length(spot: Spot) -> Int {
  vehicle = spot.booking.vehicle
  vehicle.length.units + (vehicle.trailer?.length.units else 0)
}

test "a lane is drawn in order, bumper to bumper from the bow" (load: List<Entry>, lane: Lane) {
  plan = plan_of_visitors(load)
  spots = spots_in(plan, lane)
  expect spots.map(it => it.booking) == plan.queue(:aboard(lane))
  for at, spot in spots {
    expect (spot.x, spot.y) == (lane_center(lane), lane_top(lane) + spots[..at].sum(drawn_length))
  }
}

test "a vehicle that's put down on any part of itself stays there" (load: List<Entry>, lane: Lane) {
  plan = plan_of_visitors(load)
  for spot in spots_in(plan, lane) {
    for (x, y) in [(spot.x - 18, spot.y), (spot.x + 18, spot.y + drawn_length(spot))] {
      move = move_to_point(plan, spot.booking.id, x, y) else panic("the deck is on the drawing")
      expect moves.changes_nothing(plan, move)
    }
  }
}

test "those on the quay are drawn on it, and none over another" (load: List<Entry>) {
  plan = plan_of_visitors(load)
  spots = all_spots(plan).filter(it => it.booking.place == :quay).sorted_by(it => (it.y, it.x))
  for at, spot in spots {
    tail = spot.x + drawn_length(spot) / 2
    expect 0 < spot.x < tail < width and quay_top < spot.y < height(plan)
    if spots.get(at + 1) is some(next) { expect next.y > spot.y or next.x > tail }
  }
}

test "on the quay too, a vehicle that's put down on itself stays there" (load: List<Entry>) {
  plan = plan_of_visitors(load)
  for spot in all_spots(plan).filter(it => it.booking.place == :quay) {
    for (x, y) in [(spot.x, spot.y - 9), (spot.x + drawn_length(spot) / 2, spot.y + 9)] {
      move = move_to_point(plan, spot.booking.id, x, y) else panic("the quay is on the drawing")
      expect moves.changes_nothing(plan, move)
    }
  }
}

test "one from the quay that's put on another's nose goes just ahead of it" (load: List<Entry>) {
  plan = plan_of_visitors(load)
  id = plan.queue(:quay).last()?.id else return
  for spot in all_spots(plan).filter(it => it.booking.id != id) {
    expect move_to_point(plan, id, spot.x, spot.y)
      == Move { id, to: spot.booking.place, ahead_of: spot.booking.id }
  }
}
