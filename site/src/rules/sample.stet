// An awkward morning, penciled in as the bookings came. It all fits, with 2.1 m to spare, but
// Magnus's boat can't go under the side deck and no lane has room for him yet.
import ./boat { Island, Place }
import ./plans { Move, Plan }
import ./vehicles { Kind, Measure, Name, Trailer, TrailerKind, Vehicle }

fn vehicle(name: Name, kind: Kind, island: Island, length: Measure, height: Measure) -> Vehicle {
  Vehicle { name, kind, island, length, height }
}

fn towing(tower: Vehicle, kind: TrailerKind, length: Measure, height: Measure) -> Vehicle {
  Vehicle { ..tower, trailer: Trailer { kind, length, height } }
}

fn pencil_in(edit plan: Plan, place: Place, queue: [Vehicle]) {
  for next in queue {
    id = plan.book(next)
    plan.move(Move { id, to: place }) catch _ { panic("the sample load fits the boat") }
  }
}

pub fn awkward_load() -> Plan {
  var plan = Plan()
  pencil_in(edit plan, :aboard(:port), [
    vehicle("the feed truck", :truck, :calfholm, 8.6, 3.4),
    vehicle("the nurse", :car, :arnsay, 3.9, 1.5),
    towing(vehicle("Erlend's tractor", :tractor, :bruna, 4.2, 2.8), :flatbed, 5.4, 3.0),
  ])
  pencil_in(edit plan, :aboard(:middle), [
    vehicle("the school bus", :minibus, :arnsay, 5.8, 2.6),
    vehicle("the birdwatchers", :camper, :calfholm, 6.0, 2.9),
    vehicle("the oil tanker", :tanker, :bruna, 7.4, 3.1),
    vehicle("the minister", :car, :calfholm, 3.7, 1.4),
  ])
  pencil_in(edit plan, :aboard(:starboard), [
    vehicle("the vet", :car, :bruna, 4.6, 1.7),
    vehicle("the post van", :van, :arnsay, 4.9, 2.0),
    towing(vehicle("Mrs Flett", :car, :calfholm, 4.0, 1.6), :livestock, 3.2, 1.8),
  ])
  pencil_in(edit plan, :quay, [
    towing(vehicle("Magnus", :pickup, :arnsay, 5.2, 1.9), :boat, 5.0, 2.4),
  ])
  plan
}
