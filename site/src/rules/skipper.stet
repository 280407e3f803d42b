// The skipper works out a deck on which nobody is boxed in. She puts nobody off who has a place,
// takes those on the quay in turn if any arrangement has room for them, and changes as few
// vehicles' lanes as she can. She only proposes: every move still goes through the plan's rules.
import ./boat { Lane, Meters }
import ./plans { Booking, Move, Plan }
import ./words

// One way to share out the vehicles so far. `room` is what's left in each lane, `lane` is where the
// latest vehicle went, and `previous` is the position of the way that this one builds on.
data Way { room: [Meters; 3], lane_changes: Int = 0, lane: Lane = :port, previous: Size = 0 }

data Round { booking: Booking, ways: List<Way> }

// Of the ways that leave the same room, only the one with the fewest changes is kept. So the lanes'
// lengths limit their number, however many vehicles there are.
fn ways_to_add(booking: Booking, earlier: [Way]) -> List<Way> {
  length = booking.vehicle.full_length()
  lanes = Lane.all.filter(lane => booking.vehicle.is_low_enough_for(lane))
  var best = Map<[Meters; 3], Way>()
  for previous, way in earlier {
    for lane in lanes {
      if way.room[Int(lane)] < length { continue }
      var next = Way { ..way, lane, previous }
      next.room[Int(lane)] -= length
      if booking.place != :aboard(lane) { next.lane_changes += 1 }
      if best.get(next.room) is some(rival) and rival.lane_changes <= next.lane_changes { continue }
      best[next.room] = next
    }
  }

  best.values()
}

fn search(plan: Plan) -> List<Round> {
  var rounds = List<Round>()
  var ways: List<Way> = [
    Way { room: [Lane.port.length, Lane.middle.length, Lane.starboard.length] },
  ]
  for booking in plan.bookings.sorted_by(it => it.place == :quay) {
    next_ways = ways_to_add(booking, ways)
    if next_ways.is_empty() { continue }
    ways = next_ways
    rounds.push(Round { booking, ways })
  }

  rounds
}

// Follows the best of the last ways back, to find each vehicle's lane.
fn choose_lanes(rounds: [Round]) -> List<Booking> {
  claim every it in result { it.place != :quay }

  last = rounds.last() else return []
  fewest = last.ways.map(way => way.lane_changes).min()
  var at = last.ways.find_where(way => way.lane_changes == fewest) else panic("a round has a way")
  var placed = List<Booking>()
  for _, round in reverse rounds {
    way = round.ways[at]
    placed.push(Booking { ..round.booking, place: :aboard(way.lane) })
    at = way.previous
  }

  placed.reversed()
}

spec fn has_every_vehicle_of(plan: Plan, other: Plan) -> Bool {
  every booking in other.bookings {
    any it in plan.bookings { it.id == booking.id and it.vehicle == booking.vehicle }
  }
}

// Returns none if she can't better the plan.
pub fn improve(plan: Plan) -> Plan? {
  // She never loses, adds or alters a vehicle.
  claim if result is some(after) {
    has_every_vehicle_of(after, plan) and has_every_vehicle_of(plan, after)
  }

  // She puts nobody off, and her plan can take this one's place with no id being used twice.
  claim if result is some(after) {
    every it in after.bookings { it.place != :quay or plan.bookings.has(it) }
  }

  claim if result is some(after) { after.next_id >= plan.next_id }

  placed = choose_lanes(search(plan)).sorted_by(it => it.vehicle.island.call)
  unload = placed.map(it => Move { id: it.id, to: :quay })
  reload = placed.map(it => Move { id: it.id, to: it.place })

  var better = plan
  for at, move in unload + reload {
    // Anyone that she has taken off is still to be put back.
    invariant every it in better.bookings {
      is_due_back = any later in 0..placed.size {
        placed.size + later >= at and placed[later].id == it.id
      }

      it.place != :quay or plan.bookings.has(it) or is_due_back
    }

    better.move(move) catch _ { panic("her lanes were measured") }
  }

  if boat.places.all(place => better.queue(place) == plan.queue(place)) { none } else { better }
}

pub fn explain(before: Plan, after: Plan) -> Text {
  changed = after.bookings.filter(it => before.find(it.id)?.place != it.place)
  var text = if before == after {
    "The skipper would leave it as it is."
  } else if changed.is_empty() {
    "The skipper put each lane in island order."
  } else if changed.size > 3 {
    "The skipper found new places for {changed.size} vehicles, in island order."
  } else {
    sent =
      words.listed(changed.map(it => "{it.vehicle.name} to {words.place_name(it.place)}"), "and")
    "The skipper sent {sent}, with each lane in island order."
  }

  waiting = after.queue(:quay)
  if not waiting.is_empty() { text += " There's no room for {words.names(waiting)}." }
  text
}
