// What is booked on the boat.
import json { Json }
import ./boat { Island, Lane, Meters, Port }

// A name is written as it's said in the middle of a sentence, such as "the nurse" or "Mrs Flett".
pub type Name = Text where not it.is_blank(), "Give it a name."
pub type Measure = Meters where 0.1 <= it <= 99.9, "Give a size from 0.1 to 99.9 m."

pub type Kind = car | van | pickup | minibus | camper | tractor | truck | tanker

pub table TrailerKind | title: Str {
  flatbed             | "flatbed trailer"
  livestock           | "livestock trailer"
  boat                | "boat trailer"
  caravan             | "caravan"
}

pub data Trailer { kind: TrailerKind, length: Measure, height: Measure }

// A trailer is part of its vehicle and has no place of its own, so nothing can part the two.
pub data Vehicle {
  name: Name,
  kind: Kind,
  island: Island,
  length: Measure,
  height: Measure,
  trailer: Trailer? = none,
  boards_at: Port = :kirkhaven,
} where boards_at.call < island.call

pub Kind is Json
pub TrailerKind is Json
pub Trailer is Json
pub Vehicle is Json

// How much of a lane the vehicle takes up, with its trailer.
pub fn Vehicle.full_length(self) -> Meters {
  claim result > 0.0
  claim if @trailer is some(trailer) {
    result == @length + trailer.length
  } else {
    result == @length
  }

  trailer = @trailer else return @length
  @length + trailer.length
}

pub fn Vehicle.is_on(self, crossing: Port) -> Bool {
  // The run is spelled out here, so that this doesn't rest on the ports' numbers.
  claim result == match crossing {
    :kirkhaven => @boards_at == :kirkhaven
    :arnsay => @boards_at != :bruna and @island != :arnsay
    :bruna => @island == :calfholm
  }

  @boards_at.call <= crossing.call < @island.call
}

// The height of the vehicle or of its trailer, whichever is taller.
pub fn Vehicle.full_height(self) -> Meters {
  claim result == max(@height, @trailer?.height else @height)

  trailer = @trailer else return @height
  max(@height, trailer.height)
}

pub fn Vehicle.is_low_enough_for(self, lane: Lane) -> Bool {
  claim if lane.headroom is some(headroom) {
    result
      == (@height <= headroom and (if @trailer is some(trailer) { trailer.height <= headroom }))
  } else {
    result
  }

  headroom = lane.headroom else return true
  @full_height() <= headroom
}
