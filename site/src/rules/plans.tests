import ./boat { Island }
import ./helpers {
  Entry, car, joiner, middle, names_in, plan_of, plan_with_joiners, port, starboard, towing,
}

test "a vehicle moves ahead of another, to the end of a lane, or to the quay" {
  var plan =
    plan_of([(port, car("Ann")), (port, car("Bo")), (port, car("Cy")), (middle, car("Di"))])
  plan.move(Move { id: 3, to: port, ahead_of: 2 })
  expect names_in(plan, port) == "Ann, Cy, Bo"
  plan.move(Move { id: 1, to: middle })
  expect names_in(plan, middle) == "Di, Ann"
  plan.move(Move { id: 2, to: :quay })
  expect (names_in(plan, port), names_in(plan, :quay)) == ("Cy", "Bo")
}

test "a trailer counts toward the lane that its vehicle is in" {
  var plan = plan_of([(port, towing(car("Ann", length: 4.5), length: 3.2))])
  expect plan.length_left(:port, :kirkhaven) == 16.3
  plan.move(Move { id: 1, to: middle })
  expect Lane.all.map(lane => plan.length_left(lane, :kirkhaven)) == [24.0, 20.3, 22.0]
}

test "a lane can be filled exactly, and a full lane can still be rearranged" {
  var plan = plan_of([(port, car("Ann", length: 20.0)), (port, car("Bo", length: 4.0))])
  expect plan.length_left(:port, :kirkhaven) == 0.0
  plan.move(Move { id: 2, to: port, ahead_of: 1 })
  expect names_in(plan, port) == "Bo, Ann"
}

test "a move is refused if only the trailer is too long or too tall" {
  rig = towing(car("Bo", length: 3.0), length: 1.1, height: 2.2)
  before = plan_of([(port, car("Ann", length: 20.0)), (middle, rig)])
  var plan = copy before
  expect plan.move(Move { id: 2, to: port, ahead_of: 1 }) fails MoveRefusal.misfit(
    :too_long(:port, :kirkhaven, 0.1)
  )
  expect plan.move(Move { id: 2, to: starboard }) fails MoveRefusal.misfit(:too_tall(:starboard))
  expect plan == before
}

test "an amended booking keeps its place, unless it would no longer fit" {
  var plan = plan_of([(starboard, car("Ann")), (starboard, car("Bo"))])
  plan.amend(1, car("Anne", length: 18.0))
  expect plan.amend(1, car("Long", length: 18.1)) fails AmendRefusal.misfit(
    :too_long(:starboard, :kirkhaven, 0.1)
  )
  expect plan.amend(1, car("Tall", height: 2.2)) fails AmendRefusal.misfit(:too_tall(:starboard))
  expect names_in(plan, starboard) == "Anne, Bo"
}

test "a vehicle in a full lane can be amended to any island" {
  var plan = plan_of([(port, car("Ann", length: 20.0)), (port, car("Bo", island: :bruna))])
  amended = car("Bo", island: each(Island.arnsay, Island.bruna, Island.calfholm))
  plan.amend(2, amended)
  expect plan.find(2) == Booking { id: 2, vehicle: amended, place: port }
}

test "a booking that was struck out can't be moved or amended, even after another is made" {
  var plan = plan_of([(port, car("Ann"))])
  plan.strike_out(1)
  expect plan.book(car("Bo")) == 2
  expect plan.move(Move { id: 1, to: middle }) fails MoveRefusal.not_booked
  expect plan.amend(1, car("Anne")) fails AmendRefusal.not_booked
}

test "saved text that breaks a rule isn't read as a plan" {
  plan = plan_of([(starboard, car("Ann")), (starboard, car("Bo"))])
  text = json.encode(plan)
  expect json.try_decode<Plan>(text) == plan
  (good, bad) = each((`"id":2`, `"id":1`), ("4.0", "11.1"), ("1.5", "2.2"))
  expect json.try_decode<Plan>(text.replace(good, bad)) is none
}

// Ann and Bo are aboard in the port lane, with Cy still to come behind them.
fn half_loaded() -> Plan {
  var plan = plan_of([
    (middle, car("Di", length: 20.0)),
    (port, car("Ann")),
    (port, car("Bo")),
    (port, car("Cy")),
  ])

  for id in [2, 3] { plan.wave_on(id) }
  plan
}

test "a vehicle is only ticked once, and not before those ahead of it" {
  var plan =
    plan_of([(port, car("Ann")), (port, car("Bo")), (middle, car("Cy")), (Place.quay, car("Di"))])
  for id in [2, 4, 9, 3, 3, 1] { plan.wave_on(id) }
  expect plan.ticks == [3, 1]
  plan.back_one()
  expect plan.ticks == [3]
}

test "a move that disturbs a waved vehicle is put down to it, whether or not it would fit" {
  (move, name) = each(
    (Move { id: 3, to: :quay }, "Bo"),
    (Move { id: 3, to: port, ahead_of: 2 }, "Bo"),
    (Move { id: 4, to: port, ahead_of: 3 }, "Bo"),
    (Move { id: 1, to: port, ahead_of: 2 }, "Ann"),
    (Move { id: 4, to: port, ahead_of: 1 }, "Ann"),
  )
  var plan = half_loaded()
  waved = plan.bookings.first_where(it => it.vehicle.name == name) else panic("they're booked")
  expect plan.refusal_to_move(move) == MoveRefusal.waved(waved)
  expect plan.move(move) fails MoveRefusal.waved(_)
  expect plan == half_loaded()
}

test "a waved vehicle can be amended, but not struck out until its tick is taken back" {
  var plan = half_loaded()
  plan.amend(3, car("Bob", length: 5.0))
  expect plan.strike_out(3) fails StrikeOutRefusal { .. }
  plan.strike_out(4)
  expect (names_in(plan, port), plan.ticks) == ("Ann, Bob", [2, 3])
  plan.back_one()
  plan.strike_out(3)
  expect (names_in(plan, port), plan.ticks) == ("Ann", [2])
}

test "saved ticks that break a rule aren't read as a plan" {
  text = json.encode(half_loaded())
  expect json.try_decode<Plan>(text) == half_loaded()
  expect json.try_decode<Plan>(text.replace("[2,3]", each("[3,2]", "[3]", "[2,2]", "[2,9]")))
    is none
}

test "a vehicle and its trailer take up length only on their own crossings" {
  plan = plan_of([
    (port, car("Ann", length: 20.0)),
    (port, towing(car("Bo", island: :calfholm, length: 10.0, boards_at: :arnsay), length: 5.0)),
    (port, car("Cy", island: :calfholm, length: 9.0, boards_at: :bruna)),
  ])

  expect Port.all.map(crossing => plan.length_left(:port, crossing)) == [4.0, 9.0, 0.0]
}

test "a refusal names the crossing that's overfilled most, or the earliest of those" {
  cases: List<([Meters; 3], Port, Meters)> = [
    ([21.0, 22.0, 23.0], :bruna, 3.0),
    ([21.0, 23.0, 23.0], :arnsay, 3.0),
    ([22.0, 21.0, 22.0], :kirkhaven, 2.0),
    ([1.0, 20.1, 1.0], :arnsay, 0.1),
  ]

  for (taken, worst, over_by) in cases {
    hops =
      Port.all.map(it => (port, car("Ann", island: it.next, length: taken[it.call], boards_at: it)))
    var plan = plan_of(hops + [(middle, car("Bo", island: :calfholm))])
    expect plan.refusal_to_move(Move { id: 4, to: port })
      == MoveRefusal.misfit(:too_long(:port, worst, over_by))
  }
}

test "a vehicle can't be amended to stay on for a crossing that has no room for it" {
  var plan = plan_of([
    (port, car("Ann")),
    (port, car("Bo", island: :calfholm, length: 21.0, boards_at: :bruna)),
  ])

  plan.amend(1, car("Ann", island: :bruna))
  expect plan.amend(1, car("Ann", island: :calfholm)) fails AmendRefusal.misfit(
    :too_long(:port, :bruna, 1.0)
  )
}

test "saved text with a joiner that goes nowhere, or that overfills a crossing, isn't read" {
  plan = plan_of([
    (port, car("Ann", island: :bruna, length: 20.0)),
    (port, car("Bo", island: :calfholm, length: 21.0, boards_at: :bruna)),
  ])

  text = json.encode(plan)
  expect json.try_decode<Plan>(text) == plan
  (good, bad) = each((`"calfholm"`, `"bruna"`), (`"boards_at":"bruna"`, `"boards_at":"arnsay"`))
  expect json.try_decode<Plan>(text.replace(good, bad)) is none
}

test "a joiner's port can only be amended on the quay" {
  var plan = plan_of([(port, joiner("Ann", :arnsay))])
  amended = joiner("Ann", each(Port.kirkhaven, Port.bruna))
  expect plan.amend(1, amended) fails AmendRefusal.has_a_lane
  plan.move(Move { id: 1, to: :quay })
  plan.amend(1, amended)
  expect plan.find(1)?.vehicle == amended
}

test "a joiner that asks to go ahead of waved vehicles lands behind them, and isn't refused" {
  var plan = half_loaded()
  id = plan.book(joiner("Ed", :arnsay))
  plan.move(Move { id, to: port, ahead_of: 2 })
  expect names_in(plan, port) == "Ann, Bo, Cy, Ed"
}

test "saved text with a lane that's out of the order of ports isn't read" {
  text = json.encode(plan_of([(port, joiner("Ann", :kirkhaven)), (port, joiner("Bo", :arnsay))]))
  expect json.try_decode<Plan>(text) is not none
  expect json.try_decode<Plan>(text.replace("kirkhaven", "bruna")) is none
}

// Ann is aboard from Kirkhaven, and Bo from Arnsay. Cy was left at Kirkhaven.
fn at_arnsay() -> Plan {
  var plan = plan_of([
    (middle, car("Ann")),
    (port, joiner("Bo", :arnsay)),
    (Place.quay, car("Cy", height: 3.0)),
    (Place.quay, joiner("Di", :arnsay)),
  ])

  for id in [2, 1, 2] { plan.wave_on(id) }
  plan
}

test "a joiner isn't ticked before those from earlier ports, even in other lanes" {
  expect at_arnsay().ticks == [1, 2]
  expect json.try_decode<Plan>(json.encode(at_arnsay()).replace("[1,2]", each("[2]", "[2,1]")))
    is none
}

test "that the boat has left is the reason, whoever is in the lane and whether or not it fits" {
  var plan = at_arnsay()
  expect plan.move(Move {
    id: 3,
    to: each(port, middle, starboard),
  }) fails MoveRefusal.boat_has_left(:kirkhaven)

  plan.move(Move { id: 3, to: :quay })
  plan.move(Move { id: 4, to: port })
  expect (names_in(plan, port), names_in(plan, :quay)) == ("Bo, Di", "Cy")
}

fn booked(plan: Plan, id: Int) -> Booking { plan.find(id) else panic("it's booked") }

// A swap that's refused has to leave the plan as it was.
fn refusal_to_swap(plan: Plan, id: Int, other_id: Int) -> SwapRefusal? {
  var after = copy plan
  after.swap(id, other_id) catch refusal {
    expect after == plan
    return refusal
  }

  none
}

test "two vehicles in full lanes can be swapped, with each other or within a lane" {
  var plan = plan_of([
    (port, car("Ann", length: 20.0)),
    (port, car("Bo")),
    (middle, towing(car("Cy", length: 1.0))),
    (middle, car("Di", length: 24.0)),
  ])

  plan.swap(2, 3)
  expect (names_in(plan, port), names_in(plan, middle)) == ("Ann, Cy", "Bo, Di")
  plan.swap(1, 3)
  expect (names_in(plan, port), plan.length_left(:port, :kirkhaven)) == ("Cy, Ann", 0.0)
}

test "a swap is refused if either has been waved aboard, or struck out" {
  plan = half_loaded()
  waved = SwapRefusal.waved(booked(plan, 3))
  for (id, other_id) in [(3, 4), (4, 3), (1, 3), (3, 2)] {
    expect refusal_to_swap(plan, id, other_id) == waved
  }

  for (id, other_id) in [(4, 9), (9, 4)] {
    expect refusal_to_swap(plan, id, other_id) == SwapRefusal.not_booked
  }
}

test "a swap gives no lane to one that the boat has left, but can change its turn on the quay" {
  plan = at_arnsay()
  too_late = Hindrance.boat_has_left(:kirkhaven)
  expect refusal_to_swap(plan, 3, 2) == SwapRefusal.first(too_late)
  expect refusal_to_swap(plan, 1, 3) == SwapRefusal.second(booked(plan, 3), too_late)
  expect refusal_to_swap(plan, 3, 4) is none
}

test "vehicles from different ports are only swapped if their lanes stay in order" {
  plan = plan_of([
    (port, car("Ann")),
    (port, car("Bo")),
    (middle, joiner("Cy", :arnsay)),
    (middle, joiner("Di", :arnsay)),
    (Place.quay, car("Ed", length: 30.0)),
  ])

  expect refusal_to_swap(plan, 2, 3) is none
  for (id, other_id) in [(3, 1), (1, 4), (4, 1)] {
    expect refusal_to_swap(plan, id, other_id) == SwapRefusal.first(:out_of_order)
  }

  for (id, other_id) in [(1, 3), (4, 2)] {
    expect refusal_to_swap(plan, id, other_id)
      == SwapRefusal.second(booked(plan, other_id), :out_of_order)
  }

  expect refusal_to_swap(plan, 4, 5)
    == SwapRefusal.second(booked(plan, 5), :misfit(:too_long(:middle, :kirkhaven, 2.0)))
}

// The lanes and the quay as plain lists, with any two that are named exchanged.
fn queues(plan: Plan, id: Int = 0, other_id: Int = 0) -> List<List<(Int, Vehicle)>> {
  boat.places.map(place => plan.queue(place).map(was => {
    now = if was.id == id { other_id } else if was.id == other_id { id } else { was.id }
    (now, booked(plan, now).vehicle)
  }))
}

fn can_stand_in(lane: Lane, queue: [Vehicle]) -> Bool {
  calls = queue.map(it => it.boards_at.call)
  calls == calls.sorted()
    and queue.all(it => it.is_low_enough_for(lane))
    and Port.all.all(
      from => queue.filter(it => it.is_on(from)).sum(it => it.full_length()) <= lane.length
    )
}

test "a swap is made just when plain lists say that the deck would be sound" (load: List<Entry>) {
  plan = plan_with_joiners(load[..min(load.size, 12)])
  for first in plan.bookings {
    for second in plan.bookings {
      wanted = queues(plan, id: first.id, other_id: second.id)
      is_sound = Lane.all.all(lane => can_stand_in(lane, wanted[Int(lane)].map(it => it.1)))
      expect (refusal_to_swap(plan, first.id, second.id) is none) == is_sound
      if not is_sound { continue }
      var after = copy plan
      after.swap(first.id, second.id)
      expect queues(after) == wanted
    }
  }
}
