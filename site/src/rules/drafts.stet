// A booking slip while it's being filled in.
import unicode
import ./boat { Island }
import ./vehicles { Kind, Measure, Name, Trailer, TrailerKind, Vehicle }

pub data Measures { length: Measure?, height: Measure? }

fn measures(length: Measure, height: Measure) -> Measures { Measures { length, height } }

table typical(kind: Kind) -> Measures {
  :car     => measures(4.3, 1.5)
  :van     => measures(5.0, 2.0)
  :pickup  => measures(5.3, 1.9)
  :minibus => measures(5.8, 2.6)
  :camper  => measures(6.5, 2.9)
  :tractor => measures(4.5, 2.8)
  :truck   => measures(8.0, 3.4)
  :tanker  => measures(7.5, 3.1)
}

table typical_trailer(kind: TrailerKind?) -> Measures {
  none             => Measures { length: none, height: none }
  some(:flatbed)   => measures(4.0, 1.2)
  some(:livestock) => measures(3.5, 2.0)
  some(:boat)      => measures(5.5, 2.3)
  some(:caravan)   => measures(6.5, 2.6)
}

pub data Draft {
  name: Text = "",
  island: Island = :arnsay,
  kind: Kind = :car,
  size: Measures = typical(:car),
  trailer_kind: TrailerKind? = none,
  trailer_size: Measures = typical_trailer(none),
}

pub fn Draft.from(vehicle: Vehicle) -> Draft {
  Draft {
    name: vehicle.name,
    island: vehicle.island,
    kind: vehicle.kind,
    size: measures(vehicle.length, vehicle.height),
    trailer_kind: vehicle.trailer?.kind,
    trailer_size: Measures { length: vehicle.trailer?.length, height: vehicle.trailer?.height },
  }
}

// Choosing a kind suggests its usual figures, but never over one that was written in.
fn Measures.suggest(edit self, earlier: Measures, usual: Measures) {
  if @length == earlier.length { @length = usual.length }
  if @height == earlier.height { @height = usual.height }
}

pub fn Draft.set_kind(edit self, kind: Kind) {
  @size.suggest(typical(@kind), typical(kind))
  @kind = kind
}

pub fn Draft.set_trailer_kind(edit self, kind: TrailerKind?) {
  @trailer_size.suggest(typical_trailer(@trailer_kind), typical_trailer(kind))
  @trailer_kind = kind
}

// Returns none until the slip is complete.
pub fn Draft.vehicle(self) -> Vehicle? {
  var vehicle = Vehicle {
    name: try Name.of(unicode.trim(@name)),
    kind: @kind,
    island: @island,
    length: try @size.length,
    height: try @size.height,
  }

  if @trailer_kind is some(kind) {
    vehicle.trailer = Trailer {
      kind,
      length: try @trailer_size.length,
      height: try @trailer_size.height,
    }
  }

  vehicle
}

test "a slip that's saved untouched gives the same vehicle" (generated: Vehicle) {
  vehicle = Vehicle { ..generated, name: "the nurse" }
  expect Draft.from(vehicle).vehicle() == vehicle
}

test "no choice of kinds changes a measured vehicle" (kind: Kind, other: Kind, kinds: List<Kind>) {
  if other == kind { return }

  // One of its figures happens to be the usual one.
  (usual, unusual) = (typical(kind), typical(other))
  size =
    each(Measures { ..usual, length: unusual.length }, Measures { ..usual, height: unusual.height })
  booked = Draft { name: "Ann", kind, size }.vehicle() else panic("the slip is complete")

  var draft = Draft.from(booked)
  for next in kinds {
    draft.set_kind(next)
    expect draft.vehicle() == Vehicle { ..booked, kind: next }
  }
}

test "a vehicle that was booked at its usual size takes its new kind's" (kind: Kind, next: Kind) {
  var slip = Draft { name: "Ann" }
  slip.set_kind(kind)
  var amended = Draft.from(slip.vehicle() else panic("the slip is complete"))
  amended.set_kind(next)
  expect amended.size == typical(next)
}
