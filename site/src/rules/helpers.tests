import ./boat { Island }
import ./vehicles { Measure, Trailer, Vehicle }

pub fn car(
  name: Str,
  island: Island = :arnsay,
  length: Measure = 4.0,
  height: Measure = 1.5,
) -> Vehicle {
  Vehicle { name, kind: :car, island, length, height }
}

pub fn towing(vehicle: Vehicle, length: Measure = 3.0, height: Measure = 1.0) -> Vehicle {
  Vehicle { ..vehicle, trailer: Trailer { kind: :flatbed, length, height } }
}
