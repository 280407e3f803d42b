// The moment of the run that the drawing and the lengths left show, which has one crossing's deck.
import ./boarding
import ./boat { Island, Port }
import ./plans { Booking, Plan }

pub type Scene = leaving(Port) | arriving(Island)

// Nobody boards at the last island, so there's no leaving it.
pub table port_at(island: Island) -> Port? {
  :arnsay   => :arnsay
  :bruna    => :bruna
  :calfholm => none
}

pub fn Scene.crossing(self) -> Port {
  claim match self {
    :leaving(port) => result == port
    :arriving(island) => result.next == island
  }

  match self {
    :leaving(port) => port
    :arriving(island) => Port.all[island.call - 1]
  }
}

// The place in the run of the port that the boat is at.
pub fn Scene.call(self) -> Int {
  match self {
    :leaving(port) => port.call
    :arriving(island) => island.call
  }
}

pub fn Scene.port_title(self) -> Str {
  match self {
    :leaving(port) => port.title
    :arriving(island) => island.title
  }
}

// On arrival, the joiners haven't driven on yet.
pub fn Scene.has_on_its_quay(self, booking: Booking) -> Bool {
  match self {
    :leaving(port) => booking.vehicle.boards_at == port and booking.place == :quay
    :arriving(island) => port_at(island) == booking.vehicle.boards_at
  }
}

pub fn Scene.shows(self, booking: Booking) -> Bool {
  // It has just those who make its crossing, and those who wait at its port.
  spec from = booking.vehicle.boards_at.call
  spec to = booking.vehicle.island.call
  spec has_lane = booking.place != :quay
  claim result == match self {
    :leaving(port) => from == port.call or (has_lane and from < port.call < to)
    :arriving(island) => from == island.call or (has_lane and from < island.call <= to)
  }

  @has_on_its_quay(booking) or (booking.place != :quay and booking.vehicle.is_on(@crossing()))
}

// The crossing that the next call boards for, or else the last call, or else the first crossing.
pub fn at_the_ramp(plan: Plan) -> Scene {
  call =
    boarding.next_call(plan) else (boarding.order(plan).last() else return :leaving(:kirkhaven))
  :leaving(call.vehicle.boards_at)
}
