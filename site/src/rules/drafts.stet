// A booking slip while it's being filled in.
import unicode
import ./boat { Island, Port }
import ./figures { Figure }
import ./vehicles { Kind, Measure, Name, Trailer, TrailerKind, Vehicle }

part proofs/drafts

pub data Measures { length: Figure, height: Figure }

fn measures(length: Measure, height: Measure) -> Measures {
  Measures { length: figures.suggested(length), height: figures.suggested(height) }
}

table typical(kind: Kind) -> Measures {
  :car     => measures(4.3, 1.5)
  :van     => measures(5.0, 2.0)
  :pickup  => measures(5.3, 1.9)
  :minibus => measures(5.8, 2.6)
  :camper  => measures(6.5, 2.9)
  :tractor => measures(4.5, 2.8)
  :truck   => measures(8.0, 3.4)
  :tanker  => measures(7.5, 3.1)
}

table typical_trailer(kind: TrailerKind?) -> Measures {
  none             => Measures { length: figures.blank, height: figures.blank }
  some(:flatbed)   => measures(4.0, 1.2)
  some(:livestock) => measures(3.5, 2.0)
  some(:boat)      => measures(5.5, 2.3)
  some(:caravan)   => measures(6.5, 2.6)
}

pub data Draft {
  name: Text = "",
  boards_at: Port = :kirkhaven,
  island: Island = :arnsay,
  kind: Kind = :car,
  size: Measures = typical(:car),
  trailer_kind: TrailerKind? = none,
  trailer_size: Measures = typical_trailer(none),
}

fn as_booked(length: Measure, height: Measure) -> Measures {
  Measures { length: figures.booked(length), height: figures.booked(height) }
}

pub fn Draft.from(vehicle: Vehicle) -> Draft {
  trailer = vehicle.trailer
  Draft {
    name: vehicle.name,
    boards_at: vehicle.boards_at,
    island: vehicle.island,
    kind: vehicle.kind,
    size: as_booked(vehicle.length, vehicle.height),
    trailer_kind: trailer?.kind,
    trailer_size: if trailer is some(it) {
      as_booked(it.length, it.height)
    } else {
      typical_trailer(none)
    },
  }
}

// Choosing a kind suggests its usual figures, but never over one that was written in. That no
// series of choices changes a booked size is `kinds_keep_the_booked_sizes`, in proofs/drafts.stet.
fn Measures.suggest(edit self, usual: Measures) {
  if not @length.is_written { @length = usual.length }
  if not @height.is_written { @height = usual.height }
}

pub fn Draft.set_kind(edit self, kind: Kind) {
  @size.suggest(typical(kind))
  @kind = kind
}

pub fn Draft.set_trailer_kind(edit self, kind: TrailerKind?) {
  @trailer_size.suggest(typical_trailer(kind))
  @trailer_kind = kind
}

pub fn Draft.goes_onward(self) -> Bool { @boards_at.call < @island.call }

fn Measures.has_a_wrong_size(self) -> Bool { @length.is_wrong() or @height.is_wrong() }

// A trailer's fields only count while they show.
pub fn Draft.has_a_wrong_size(self) -> Bool {
  @size.has_a_wrong_size() or (@trailer_kind is not none and @trailer_size.has_a_wrong_size())
}

spec fn Measures.is_complete(self) -> Bool { @length.size is not none and @height.size is not none }

// Returns none until the slip is complete, and its island comes after its port.
pub fn Draft.vehicle(self) -> Vehicle? {
  // Each size is the one that its own field was read as, so a field with none saves nothing.
  claim if result is some(saved) {
    @size.length.size == saved.length
      and @size.height.size == saved.height
      and saved.trailer?.kind == @trailer_kind
      and if saved.trailer is some(towed) {
        @trailer_size.length.size == towed.length and @trailer_size.height.size == towed.height
      }
  }

  // A slip that has all it needs is never refused.
  spec has_sizes = @size.is_complete() and (@trailer_kind is none or @trailer_size.is_complete())
  claim (result is not none)
    == (has_sizes and @goes_onward() and not unicode.trim(@name).is_blank())

  if not @goes_onward() { return none }

  var vehicle = Vehicle {
    name: try Name.of(unicode.trim(@name)),
    kind: @kind,
    island: @island,
    length: try @size.length.size,
    height: try @size.height.size,
    boards_at: @boards_at,
  }

  if @trailer_kind is some(kind) {
    vehicle.trailer = Trailer {
      kind,
      length: try @trailer_size.length.size,
      height: try @trailer_size.height.size,
    }
  }

  vehicle
}

test "a slip that's saved untouched gives the same vehicle" (generated: Vehicle) {
  vehicle = Vehicle { ..generated, name: "the nurse" }
  expect Draft.from(vehicle).vehicle() == vehicle
}

test "no choice of kinds changes a booked vehicle" (kind: Kind, other: Kind, kinds: List<Kind>) {
  // One of its figures, or both, happen to be the usual ones.
  (usual, unusual) = (typical(kind), typical(other))
  size =
    each(Measures { ..usual, length: unusual.length }, Measures { ..usual, height: unusual.height })
  booked = Draft { name: "Ann", kind, size }.vehicle() else panic("the slip is complete")

  var draft = Draft.from(booked)
  for next in kinds {
    draft.set_kind(next)
    expect draft.vehicle() == Vehicle { ..booked, kind: next }
  }
}
