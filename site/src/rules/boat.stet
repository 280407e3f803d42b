// The boat and her morning run. Vehicles drive on over the stern and off over the bow.
import json { Json }

pub const name = "Kittiwake"
pub const home_port = Port.kirkhaven.title
pub const departure = "7.40"

// Measurements are exact to a tenth of a meter, so a lane can be filled to the very end.
pub type Meters = Decimal(1)

// The starboard lane runs under the side deck. The others are open to the sky.
pub table Lane | title: Str       | length: Meters | headroom: Meters? {
  port         | "Port lane"      | 24.0           | none
  middle       | "Middle lane"    | 28.0           | none
  starboard    | "Starboard lane" | 22.0           | 2.1
}

// `call` is the island's place in the run.
pub table Island | title: Str | call: Int | arrival: Str {
  arnsay         | "Arnsay"   | 1         | "8.15"
  bruna          | "Bruna"    | 2         | "8.50"
  calfholm       | "Calfholm" | 3         | "9.35"
}

// Where a vehicle can board. A crossing goes by the port that it leaves, and ends at `next`.
pub table Port | title: Str  | call: Int | next: Island {
  kirkhaven    | "Kirkhaven" | 0         | :arnsay
  arnsay       | "Arnsay"    | 1         | :bruna
  bruna        | "Bruna"     | 2         | :calfholm
}

pub type Place = aboard(Lane) | quay

pub const places: List<Place> = [:aboard(:port), :aboard(:middle), :aboard(:starboard), :quay]

pub Lane is Json
pub Island is Json
pub Port is Json
pub Place is Json
