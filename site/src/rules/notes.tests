import ./boat { Place }
import ./helpers { car, middle, plan_of, port }

fn margin(plan: Plan) -> List<Text> {
  plan.bookings.map(booking => beside_vehicle(plan, booking, none)?.text else "")
}

test "a vehicle can be boxed in and in the way at once, and a long list is cut short" {
  plan = plan_of([
    (port, car("Cal", island: :calfholm)),
    (port, car("Bru", island: :bruna)),
    (port, car("Ann", island: :arnsay)),
    (port, car("Arn", island: :arnsay)),
    (port, car("Last", island: :calfholm)),
  ])

  expect margin(plan) == [
    "Stays on to Calfholm, but ahead of Bru and 2 more.",
    "Boxed in at Bruna by Cal, and ahead of Ann and Arn.",
    "Boxed in at Arnsay by Cal and Bru.",
    "Boxed in at Arnsay by Cal and Bru.",
    "",
  ]
}

test "a vehicle on the quay is told just the lanes that would take it" {
  plan = plan_of([
    (middle, car("Long", length: 24.0)),
    (Place.quay, car("Low", length: 4.0)),
    (Place.quay, car("Tall", length: 4.1, height: 3.0)),
  ])

  expect margin(plan)[1..]
    == ["Needs 4.0 m. There's room in any lane.", "Needs 4.1 m. There's room in the port lane."]
}
