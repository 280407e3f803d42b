import ./helpers { Entry, plan_with_joiners }

fn spots_in(plan: Plan, scene: Scene, lane: Lane) -> List<Spot> {
  all_spots(plan, scene)
    .filter(it => it.booking.place == :aboard(lane) and it.y < quay_top)
    .sorted_by(it => it.y)
}

fn drawn_length(spot: Spot) -> Int {
  vehicle = spot.booking.vehicle
  vehicle.length.units + (vehicle.trailer?.length.units else 0)
}

test "a lane is drawn in order, bumper to bumper from the bow" (
  load: List<Entry>,
  scene: Scene,
  lane: Lane,
) {
  plan = plan_with_joiners(load)
  spots = spots_in(plan, scene, lane)
  expect spots.map(it => it.booking)
    == plan.queue(:aboard(lane)).filter(it => it.vehicle.is_on(scene.crossing()))
  for at, spot in spots {
    expect (spot.x, spot.y) == (lane_center(lane), lane_top(lane) + spots[..at].sum(drawn_length))
  }
}

test "a vehicle that's put down on any part of itself stays there" (
  load: List<Entry>,
  scene: Scene,
  lane: Lane,
) {
  plan = plan_with_joiners(load)
  for spot in spots_in(plan, scene, lane) {
    for (x, y) in [(spot.x - 18, spot.y), (spot.x + 18, spot.y + drawn_length(spot))] {
      move =
        move_to_point(plan, scene, spot.booking.id, x, y) else panic("the deck is on the drawing")
      expect moves.changes_nothing(plan, move)
    }
  }
}

test "those on the quay are drawn on it, and none over another" (load: List<Entry>, scene: Scene) {
  plan = plan_with_joiners(load)
  spots = all_spots(plan, scene).filter(it => it.y > quay_top).sorted_by(it => (it.y, it.x))
  for at, spot in spots {
    tail = spot.x + drawn_length(spot) / 2
    expect 0 < spot.x < tail < width and quay_top < spot.y < height(plan, scene)
    if spots.get(at + 1) is some(next) { expect next.y > spot.y or next.x > tail }
  }
}

test "the quay is drawn in the order of the queue, after the joiners who have a lane" (
  load: List<Entry>,
  scene: Scene,
) {
  plan = plan_with_joiners(load)
  spots = all_spots(plan, scene).filter(it => it.y > quay_top).sorted_by(it => (it.y, it.x))
  joining = spots.count(it => it.booking.place != :quay)
  expect spots[joining..].map(it => it.booking) == plan.queue(:quay).filter(it => scene.shows(it))
}

test "on the quay too, a vehicle that's put down on itself stays there" (
  load: List<Entry>,
  scene: Scene,
) {
  plan = plan_with_joiners(load)
  for spot in all_spots(plan, scene).filter(it => it.y > quay_top) {
    for (x, y) in [(spot.x, spot.y - 9), (spot.x + drawn_length(spot) / 2, spot.y + 9)] {
      move =
        move_to_point(plan, scene, spot.booking.id, x, y) else panic("the quay is on the drawing")
      expect moves.changes_nothing(plan, move)
    }
  }
}

test "one from the quay that's put on another's nose goes just ahead of it" (
  load: List<Entry>,
  scene: Scene,
) {
  plan = plan_with_joiners(load)
  id = plan.queue(:quay).last_where(it => scene.shows(it))?.id else return
  for spot in all_spots(plan, scene).filter(it => it.booking.id != id) {
    if spot.y > quay_top and spot.booking.place != :quay { continue }
    expect move_to_point(plan, scene, id, spot.x, spot.y)
      == Move { id, to: spot.booking.place, ahead_of: spot.booking.id }
  }
}
