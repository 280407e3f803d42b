// Who can drive off at each island. Nobody can reverse or change lanes on deck, so a vehicle is
// free to go only when all those ahead of it in its lane have gone. Nobody is listed ahead of one
// who boards earlier, so those ahead who stay longer are always aboard by then.
import ./boat { Island, Lane }
import ./plans { Booking, Plan }
import ./scenes { Scene }

part proofs/unloading

// The rule is worded here from the whole plan, and apart from the code that applies it.
spec fn would_block(ahead: Booking, behind: Booking) -> Bool {
  ahead.place == behind.place
    and behind.place != :quay
    and ahead.vehicle.island.call > behind.vehicle.island.call
}

pub spec fn blockers_of(plan: Plan, booking: Booking) -> [Booking] {
  at = plan.bookings.find(booking) else return []
  plan.bookings[..at].filter(ahead => would_block(ahead, booking))
}

pub spec fn held_up_by(plan: Plan, booking: Booking) -> [Booking] {
  at = plan.bookings.find(booking) else return []
  plan.bookings[at + 1..].filter(behind => would_block(booking, behind))
}

pub spec fn gets_stuck(plan: Plan, booking: Booking) -> Bool { blockers_of(plan, booking).size > 0 }

fn stays_longer(booking: Booking, other: Booking) -> Bool {
  booking.vehicle.island.call > other.vehicle.island.call
}

// Whether a vehicle would be boxed in if it stood in a lane behind those of `others` who are there.
pub fn would_be_boxed_in(booking: Booking, lane: Lane, others: [Booking]) -> Bool {
  others.any(it => it.place == :aboard(lane) and stays_longer(it, booking))
}

// The run is spelled out in these two, so that the claims don't rest on the islands' numbers.
spec fn is_past_its_island(booking: Booking, scene: Scene) -> Bool {
  match scene {
    :leaving(:kirkhaven) | :arriving(:arnsay) => false
    :leaving(:arnsay) | :arriving(:bruna) => booking.vehicle.island == :arnsay
    :leaving(:bruna) | :arriving(:calfholm) => booking.vehicle.island != :calfholm
  }
}

spec fn is_past_its_port(booking: Booking, scene: Scene) -> Bool {
  match scene {
    :leaving(:kirkhaven) => false
    :arriving(:arnsay) | :leaving(:arnsay) => booking.vehicle.boards_at == :kirkhaven
    :arriving(:bruna) | :leaving(:bruna) => booking.vehicle.boards_at != :bruna
    :arriving(:calfholm) => true
  }
}

// Whether a vehicle has sailed, and driven off. One that was boxed in is taken to have got off at
// its island, after some shunting.
pub fn has_landed(booking: Booking, scene: Scene) -> Bool {
  claim result == (booking.place != :quay and is_past_its_island(booking, scene))

  booking.place != :quay and booking.vehicle.island.call <= scene.crossing().call
}

// Whether a vehicle never sailed, and is still on the quay of an earlier port.
pub fn was_left_behind(booking: Booking, scene: Scene) -> Bool {
  claim result == (booking.place == :quay and is_past_its_port(booking, scene))

  booking.place == :quay and booking.vehicle.boards_at.call < scene.call()
}

// Whether the run is over for a vehicle, in either of those ways.
pub fn is_done_with(booking: Booking, scene: Scene) -> Bool {
  claim result
    == if booking.place == :quay {
      is_past_its_port(booking, scene)
    } else {
      is_past_its_island(booking, scene)
    }

  has_landed(booking, scene) or was_left_behind(booking, scene)
}

// How a vehicle on deck stands with the others in its lane. Both lists run from bow to stern.
pub data Standing { booking: Booking, boxed_in_by: List<Booking>, boxes_in: List<Booking> }

pub fn Standing.is_boxed_in(self) -> Bool { not @boxed_in_by.is_empty() }

pub fn Standing.is_in_the_way(self) -> Bool { not @boxes_in.is_empty() }

// Nobody is stuck without a warning, nobody is warned for nothing, and the blame goes to just those
// who are in the way.
spec fn is_true_of(plan: Plan, standing: Standing) -> Bool {
  standing.is_boxed_in() == gets_stuck(plan, standing.booking)
    and standing.boxed_in_by == blockers_of(plan, standing.booking)
    and standing.boxes_in == held_up_by(plan, standing.booking)
}

fn standing_at(queue: [Booking], at: Size) -> Standing {
  require at < queue.size

  booking = queue[at]
  Standing {
    booking,
    boxed_in_by: queue[..at].filter(ahead => stays_longer(ahead, booking)),
    boxes_in: queue[at + 1..].filter(behind => stays_longer(booking, behind)),
  }
}

// A vehicle on the quay has no standing.
pub fn standing_of(plan: Plan, booking: Booking) -> Standing? {
  claim (result is none) == (booking.place == :quay or not plan.bookings.has(booking))
  claim if result is some(standing) { standing.booking == booking and is_true_of(plan, standing) }

  if booking.place == :quay { return none }
  queue = plan.queue(booking.place)
  at = try queue.find(booking)
  proof only_its_lane_matters(plan, booking, queue, at)
  standing_at(queue, at)
}

fn standings_in(plan: Plan, lane: Lane) -> List<Standing> {
  claim result.map(it => it.booking) == plan.bookings.filter(it => it.place == :aboard(lane))
  claim every standing in result { is_true_of(plan, standing) }

  queue = plan.queue(:aboard(lane))
  prove every at, booking in queue {
    queue[..at].filter(ahead => stays_longer(ahead, booking)) == blockers_of(plan, booking)
      and queue[at + 1..].filter(behind => stays_longer(booking, behind))
        == held_up_by(plan, booking)
  } by {
    only_its_lane_matters(plan, booking, queue, at)
  }

  List.filled_by(queue.size, at => standing_at(queue, at))
}

// Every vehicle on deck, lane by lane and from bow to stern.
pub fn standings(plan: Plan) -> List<Standing> {
  // Nobody on deck is left out or listed twice, and no warning is missing or false.
  claim is_permutation(result.map(it => it.booking), plan.bookings.filter(it => it.place != :quay))
  claim every standing in result { is_true_of(plan, standing) }

  Lane.all.flat_map(lane => standings_in(plan, lane))
}

// Those who have a lane, as the boat comes in to one island.
pub data Arrival {
  landed: List<Booking> = [],
  free: List<Booking> = [],
  boxed_in: List<Standing> = [],
  staying: List<Booking> = [],
  joining: List<Booking> = [],
  joining_later: List<Booking> = [],
}

spec fn times_listed(groups: Arrival, booking: Booking) -> Int {
  stuck = groups.boxed_in.map(it => it.booking)
  joiners = groups.joining + groups.joining_later
  (groups.landed + groups.free + stuck + groups.staying + joiners).count_of(booking)
}

pub fn arrival(plan: Plan, island: Island) -> Arrival {
  // Each vehicle with a lane is listed once, in one group, and nobody else is listed at all.
  claim every it: Booking {
    times_listed(result, it) == if plan.bookings.has(it) and it.place != :quay { 1 } else { 0 }
  }

  // Nobody is in the wrong group.
  claim every it in result.landed { it.vehicle.island.call < island.call }
  claim every it in result.staying {
    it.vehicle.boards_at.call < island.call < it.vehicle.island.call
  }

  claim every it in result.joining { it.vehicle.boards_at.call == island.call }
  claim every it in result.joining_later { it.vehicle.boards_at.call > island.call }
  claim every it in result.free { it.vehicle.island == island and not gets_stuck(plan, it) }
  claim every it in result.boxed_in {
    it.booking.vehicle.island == island and gets_stuck(plan, it.booking) and is_true_of(plan, it)
  }

  var groups = Arrival {}
  on_deck = standings(plan)
  proof lists_each_once(plan, on_deck.map(it => it.booking))
  for at, standing in on_deck {
    invariant every it: Booking {
      times_listed(groups, it) == on_deck[..at].map(done => done.booking).count_of(it)
    }

    booking = standing.booking
    if has_landed(booking, :arriving(island)) {
      groups.landed.push(booking)
    } else if booking.vehicle.boards_at.call == island.call {
      groups.joining.push(booking)
    } else if booking.vehicle.boards_at.call > island.call {
      groups.joining_later.push(booking)
    } else if booking.vehicle.island != island {
      groups.staying.push(booking)
    } else if standing.is_boxed_in() {
      groups.boxed_in.push(standing)
    } else {
      groups.free.push(booking)
    }
  }

  groups
}

pub type Verdict = nothing_booked | boxed_in(Int) | left_behind(Int) | clear

pub fn verdict(plan: Plan) -> Verdict {
  // Each verdict is given just when it's due, and with the right count.
  spec stuck_count = plan.bookings.count(it => gets_stuck(plan, it))
  spec quay_count = plan.bookings.count(it => it.place == :quay)
  claim match result {
    :nothing_booked => plan.bookings.is_empty()
    :boxed_in(count) => count == stuck_count and count > 0
    :left_behind(count) => count == quay_count and count > 0 and stuck_count == 0
    :clear => not plan.bookings.is_empty() and stuck_count == 0 and quay_count == 0
  }

  if plan.bookings.is_empty() { return :nothing_booked }
  on_deck = standings(plan)
  proof counts_those_stuck(plan, on_deck)
  stuck = on_deck.count(it => it.is_boxed_in())
  if stuck > 0 { return :boxed_in(stuck) }
  waiting = plan.queue(:quay).size
  if waiting > 0 { :left_behind(waiting) } else { :clear }
}
