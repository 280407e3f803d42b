import ./helpers { car, middle, plan_of, port, starboard, towing }

fn deck() -> Plan {
  plan_of([(port, towing(car("Ann"))), (port, car("Bo")), (middle, towing(car("Cy")))])
}

fn dropped(id: Str, parent: Text?, before: Text?) -> Move? {
  for_drop(deck(), nesting.Move { id, parent, before })
}

test "a vehicle or its trailer that's dropped in a lane moves the pair there" {
  id = each("vehicle-3", "trailer-3")
  expect dropped(id, "port", "vehicle-2") == Move { id: 3, to: port, ahead_of: 2 }
  expect dropped(id, "starboard", none) == Move { id: 3, to: starboard }
}

test "a vehicle that's dropped between another and its trailer goes behind both" {
  expect dropped("vehicle-3", "vehicle-1", "trailer-1") == Move { id: 3, to: port, ahead_of: 2 }
}

test "a vehicle that's dropped between lanes joins the nearest end of one" {
  expect dropped("vehicle-3", none, "port") == Move { id: 3, to: port, ahead_of: 1 }
  expect dropped("vehicle-3", none, "middle") == Move { id: 3, to: port }
  expect dropped("vehicle-3", none, none) == Move { id: 3, to: :quay }
}

test "a lane can't be moved" { expect dropped("middle", none, "port") is none }

test "a move to where a vehicle already stands changes nothing" {
  expect changes_nothing(deck(), Move { id: 1, to: port, ahead_of: each(1, 2) })
  expect changes_nothing(deck(), Move { id: 2, to: port })
  expect not changes_nothing(deck(), Move { id: 1, to: port })
  expect not changes_nothing(deck(), Move { id: 2, to: middle })
}

test "a step off either end of the outline goes nowhere" {
  plan = plan_of([(port, car("First")), (Place.quay, car("Last"))])
  (at, step) = each((0, Step.forward), (0, Step.across(-1)), (1, Step.aft), (1, Step.across(1)))
  expect changes_nothing(plan, for_step(plan, plan.bookings[at], step))
}
