import random
import ./boat { Island, Lane, Meters, Place, Port }
import ./plans { Move, Plan }
import ./vehicles { Measure, Trailer, Vehicle }

pub const port = Place.aboard(:port)
pub const middle = Place.aboard(:middle)
pub const starboard = Place.aboard(:starboard)

pub fn car(
  name: Str,
  island: Island = :arnsay,
  length: Measure = 4.0,
  height: Measure = 1.5,
  boards_at: Port = :kirkhaven,
) -> Vehicle {
  Vehicle { name, kind: :car, island, length, height, boards_at }
}

pub fn joiner(
  name: Str,
  boards_at: Port,
  island: Island = :calfholm,
  length: Measure = 4.3,
) -> Vehicle {
  car(name, island: island, length: length, boards_at: boards_at)
}

pub fn towing(vehicle: Vehicle, length: Measure = 3.0, height: Measure = 1.0) -> Vehicle {
  Vehicle { ..vehicle, trailer: Trailer { kind: :flatbed, length, height } }
}

// The vehicles get the ids 1, 2, 3 and so on.
pub fn plan_of(entries: [(Place, Vehicle)]) -> Plan {
  var plan = Plan()
  for (place, vehicle) in entries {
    id = plan.book(vehicle)
    plan.move(Move { id, to: place })
  }

  plan
}

// Waves on up to that many in each lane.
pub fn with_ticks(take plan: Plan, counts: [Int]) -> Plan {
  for at, lane in Lane.all {
    for ahead, booking in plan.queue(:aboard(lane)) {
      if ahead < counts[at] { plan.wave_on(booking.id) }
    }
  }

  plan
}

pub fn names_in(plan: Plan, place: Place) -> Text {
  plan.queue(place).map(it => it.vehicle.name).join(", ")
}

// For generated loads, which may be more than the boat can take. What doesn't fit stays on the
// quay.
pub fn plan_of_what_fits(entries: [(Place, Vehicle)]) -> Plan {
  var plan = Plan()
  for (place, vehicle) in entries {
    id = plan.book(vehicle)
    plan.move(Move { id, to: place }) catch _ { continue }
  }

  plan
}

// A generated vehicle. A few of them fill a lane, and each part is either just low enough for the
// side deck or just too tall.
pub data Part { length: Meters where 2.0 <= it <= 12.0, is_tall: Bool }
pub data Entry { place: Place, island: Island, body: Part, trailer: Part?, latest_port: Port }

fn Part.height(self) -> Measure {
  if @is_tall { 2.2 } else { 2.1 }
}

// They all board at Kirkhaven.
pub fn plan_of_visitors(entries: [Entry]) -> Plan {
  plan_with_joiners(entries.map(entry => Entry { ..entry, latest_port: :kirkhaven }))
}

// They all have one name, so that nothing can tell them apart by it.
pub fn plan_with_joiners(entries: [Entry]) -> Plan {
  plan_of_what_fits(entries.map(entry => {
    body = entry.body
    boards_at = Port.all[min(entry.latest_port.call, entry.island.call - 1)]
    vehicle = car(
      "the visitor",
      island: entry.island,
      length: body.length,
      height: body.height(),
      boards_at: boards_at,
    )
    trailer = entry.trailer else return (entry.place, vehicle)
    (entry.place, towing(vehicle, length: trailer.length, height: trailer.height()))
  }))
}

// Cars, vans and trucks of about their usual sizes, each penciled into any place that it fits.
pub fn ordinary_load(seed: Int, count: Int, joiners_in_ten: Int = 4) -> Plan {
  var dice = random.new(u64(seed))
  usual: List<Meters> = [4.0, 4.3, 4.3, 4.3, 4.6, 5.0, 5.3, 5.8, 6.5, 8.0]
  plan_of_what_fits(List.filled_by(count, at => {
    from = if dice.below(10) < joiners_in_ten { 1 + dice.below(2) } else { 0 }
    length = usual[dice.below(usual.size)] + Meters.units(dice.below(9) - 4)
    vehicle = car(
      "Driver {at + 1}",
      island: Island.all[from + dice.below(3 - from)],
      length: length,
      height: if length > 5.5 { 2.9 } else { 1.8 },
      boards_at: Port.all[from],
    )
    (boat.places[dice.below(4)], if dice.below(8) == 0 { towing(vehicle) } else { vehicle })
  }))
}
