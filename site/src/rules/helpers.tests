import ./boat { Island, Place }
import ./plans { Move, Plan }
import ./vehicles { Measure, Trailer, Vehicle }

pub const port = Place.aboard(:port)
pub const middle = Place.aboard(:middle)
pub const starboard = Place.aboard(:starboard)

pub fn car(
  name: Str,
  island: Island = :arnsay,
  length: Measure = 4.0,
  height: Measure = 1.5,
) -> Vehicle {
  Vehicle { name, kind: :car, island, length, height }
}

pub fn towing(vehicle: Vehicle, length: Measure = 3.0, height: Measure = 1.0) -> Vehicle {
  Vehicle { ..vehicle, trailer: Trailer { kind: :flatbed, length, height } }
}

// The vehicles get the ids 1, 2, 3 and so on.
pub fn plan_of(entries: [(Place, Vehicle)]) -> Plan {
  var plan = Plan()
  for (place, vehicle) in entries {
    id = plan.book(vehicle)
    plan.move(Move { id, to: place })
  }

  plan
}

pub fn names_in(plan: Plan, place: Place) -> Text {
  plan.queue(place).map(it => it.vehicle.name).join(", ")
}

// For generated loads, which may be more than the boat can take. What doesn't fit stays on the
// quay.
pub fn plan_of_what_fits(entries: [(Place, Vehicle)]) -> Plan {
  var plan = Plan()
  for (place, vehicle) in entries {
    id = plan.book(vehicle)
    plan.move(Move { id, to: place }) catch _ { continue }
  }

  plan
}
