// The notes in the margin, which tell the mate what follows from the order as it stands.
import ./boat { Lane }
import ./plans { Booking, Move, Plan, is_allowed }
import ./scenes { Scene }
import ./unloading { Standing, gets_stuck, held_up_by }
import ./words { meters }

pub type Tone = trouble | caution | good | remark
pub data Note { tone: Tone, text: Text }

// A margin is narrow, so it names two vehicles at most.
fn briefly(bookings: [Booking]) -> Text {
  if bookings.size <= 2 { return words.names(bookings) }
  "{bookings[0].vehicle.name} and {bookings.size - 1} more"
}

fn lanes_open_to(plan: Plan, id: Int) -> List<Lane> {
  claim every lane: Lane { result.has(lane) == is_allowed(plan, id, :aboard(lane)) }

  Lane.all.filter(lane => plan.refusal_to_move(Move { id, to: :aboard(lane) }) is none)
}

fn on_the_quay(plan: Plan, booking: Booking) -> Note {
  open_lanes = lanes_open_to(plan, booking.id)
  needs = "Needs {meters(booking.vehicle.full_length())}."
  if open_lanes.is_empty() {
    port = booking.vehicle.boards_at
    if plan.has_left(port) {
      return Note { tone: :trouble, text: "The boat has left {port.title}." }
    }

    return Note { tone: :trouble, text: "{needs} No lane can take it as things stand." }
  }

  choices = if open_lanes == Lane.all {
    "any"
  } else {
    "the {words.listed(open_lanes.map(lane => Text(lane.name)), "or")}"
  }

  Note { tone: :caution, text: "{needs} There's room in {choices} lane." }
}

fn on_deck(standing: Standing) -> Note? {
  island = standing.booking.vehicle.island.title
  boxed_in = "Boxed in at {island} by {briefly(standing.boxed_in_by)}"
  ahead = "ahead of {briefly(standing.boxes_in)}"
  match (standing.is_boxed_in(), standing.is_in_the_way()) {
    (true, true) => Note { tone: :trouble, text: "{boxed_in}, and {ahead}." }
    (true, false) => Note { tone: :trouble, text: "{boxed_in}." }
    (false, true) => Note { tone: :caution, text: "Stays on to {island}, but {ahead}." }
    (false, false) => none
  }
}

// At an island, a note leaves out those who have already gone.
fn at_an_island(standing: Standing, scene: Scene) -> Note? {
  bound_for = standing.booking.vehicle.island
  if unloading.has_landed(standing.booking, scene) {
    return Note { tone: :remark, text: "Went ashore at {bound_for.title}." }
  }

  if scene == :arriving(bound_for) and not standing.is_boxed_in() {
    return Note { tone: :good, text: "Drives straight off here." }
  }

  on_deck(Standing {
    ..standing,
    boxes_in: standing.boxes_in.filter(it => not unloading.has_landed(it, scene)),
  })
}

pub fn beside_vehicle(plan: Plan, booking: Booking, at: Scene?) -> Note? {
  spec is_on_deck = plan.bookings.has(booking) and booking.place != :quay
  spec call = match at {
    none => 0
    some(:arriving(island)) => island.call
    some(:leaving(port)) => port.call
  }

  spec last_unloaded = if at is some(:leaving(_)) { call } else { call - 1 }

  // One that has landed says where. Until then, a vehicle on deck is in trouble just if it will be
  // stuck. Otherwise it's cautioned just if it holds up someone who is still aboard.
  claim if is_on_deck {
    if booking.vehicle.island.call <= last_unloaded {
      result?.tone == Tone.remark
        and result?.text == "Went ashore at {booking.vehicle.island.title}."
    } else if gets_stuck(plan, booking) {
      result?.tone == Tone.trouble
    } else if booking.vehicle.island.call == call {
      result?.tone == Tone.good
    } else if held_up_by(plan, booking).any(it => it.vehicle.island.call > last_unloaded) {
      result?.tone == Tone.caution
    } else {
      result is none
    }
  }

  // Until its port is past, one on the quay is in trouble just if no lane would take it.
  spec has_room = any lane: Lane { is_allowed(plan, booking.id, :aboard(lane)) }
  claim if booking.place == :quay {
    if booking.vehicle.boards_at.call < call {
      result?.tone == Tone.remark
    } else {
      result?.tone == if has_room { Tone.caution } else { Tone.trouble }
    }
  }

  if at is some(scene) and unloading.was_left_behind(booking, scene) {
    return Note { tone: :remark, text: "Left at {booking.vehicle.boards_at.title}." }
  }

  standing = unloading.standing_of(plan, booking) else return on_the_quay(plan, booking)
  if at is some(scene) { at_an_island(standing, scene) } else { on_deck(standing) }
}

fn room_for(plan: Plan, lane: Lane, booking: Booking) -> Note {
  vehicle = booking.vehicle
  match plan.refusal_to_move(Move { id: booking.id, to: :aboard(lane) }) {
    none => Note { tone: :good, text: "Room here for {vehicle.name}." }
    some(:misfit(:too_tall(_))) => Note {
      tone: :caution,
      text: "Too low for {words.tallest_part(vehicle)}.",
    }
    some(:misfit(:too_long(_, crossing, over_by))) => Note {
      tone: :caution,
      text: "{meters(over_by)} too short for {vehicle.name} {words.crossing(crossing)}.",
    }
    some(:waved(_)) => Note { tone: :caution, text: "Too late for {vehicle.name}, already aboard." }
    some(:boat_has_left(port)) => Note {
      tone: :caution,
      text: "Too late for {vehicle.name}: the boat has left {port.title}.",
    }
    some(:not_booked) => Note { tone: :caution, text: words.struck_out }
  }
}

// While a vehicle from somewhere else is chosen, a lane says whether it would take it.
pub fn beside_lane(plan: Plan, lane: Lane, chosen: Booking?) -> Note {
  // It says "Room here" if the move would be allowed, and otherwise gives a caution.
  claim if chosen is some(it) and it.place != :aboard(lane) {
    if is_allowed(plan, it.id, :aboard(lane)) {
      result.tone == :good and result.text == "Room here for {it.vehicle.name}."
    } else {
      result.tone == :caution
    }
  } else {
    result.tone == :remark
  }

  if chosen is some(booking) and booking.place != :aboard(lane) {
    return room_for(plan, lane, booking)
  }

  headroom = lane.headroom else return Note { tone: :remark, text: "Open to the sky." }
  Note { tone: :remark, text: "Low side deck: {meters(headroom)} headroom." }
}
