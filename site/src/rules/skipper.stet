// The skipper leaves waved vehicles alone, and puts each port's others behind them in island order.
// She puts nobody off who has a place, and takes those on the quay in turn if any arrangement has
// room for them. Then she boxes in as few as she can, and after that changes as few vehicles' lanes
// as she can. She only proposes: every move still goes through the plan's rules.
import ./boat { Lane, Meters }
import ./plans { Booking, Move, Plan, keeps_waved }
import ./unloading
import ./whole_run { Proposal }
import ./words

// One way to share out the vehicles so far. `room` is what's left in each lane, `lane` is where the
// latest vehicle went, and `previous` is the position of the way that this one builds on.
data Way {
  room: [Meters; 3],
  boxed_in: Int = 0,
  lane_changes: Int = 0,
  lane: Lane = :port,
  previous: Size = 0,
}

fn Way.cost(self) -> (Int, Int) { (@boxed_in, @lane_changes) }

data Round { booking: Booking, ways: List<Way> }

// Of the ways that leave the same room, only the one that costs least is kept. So the lanes'
// lengths limit their number, however many vehicles there are.
fn ways_to_add(booking: Booking, earlier: [Way], waved: [Booking]) -> List<Way> {
  length = booking.vehicle.full_length()
  lanes = Lane.all.filter(lane => booking.vehicle.is_low_enough_for(lane))

  // The rest go in island order, so only a waved vehicle can be in its way.
  blocked = lanes.filter(lane => {
    waved.any(it => it.place == :aboard(lane) and unloading.stays_longer(it, booking))
  })

  var best = Map<[Meters; 3], Way>()
  for previous, way in earlier {
    for lane in lanes {
      if way.room[Int(lane)] < length { continue }
      var next = Way { ..way, lane, previous }
      next.room[Int(lane)] -= length
      if blocked.has(lane) { next.boxed_in += 1 }
      if booking.place != :aboard(lane) { next.lane_changes += 1 }
      if best.get(next.room) is some(rival) and rival.cost() <= next.cost() { continue }
      best[next.room] = next
    }
  }

  best.values()
}

fn room_behind(waved: [Booking], lane: Lane) -> Meters {
  lane.length - waved.filter(it => it.place == :aboard(lane)).sum(it => it.vehicle.full_length())
}

fn search(plan: Plan) -> List<Round> {
  waved = plan.bookings.filter(it => plan.is_waved(it.id))
  var rounds = List<Round>()
  var ways: List<Way> = [
    Way {
      room: [
        room_behind(waved, :port),
        room_behind(waved, :middle),
        room_behind(waved, :starboard),
      ],
    },
  ]
  for booking in plan.bookings.sorted_by(it => it.place == :quay) {
    if plan.is_waved(booking.id) { continue }
    next_ways = ways_to_add(booking, ways, waved)
    if next_ways.is_empty() { continue }
    ways = next_ways
    rounds.push(Round { booking, ways })
  }

  rounds
}

// Follows the best of the last ways back, to find each vehicle's lane.
fn choose_lanes(rounds: [Round]) -> List<Booking> {
  claim every it in result { it.place != :quay }

  last = rounds.last() else return []
  least = last.ways.map(way => way.cost()).min()
  var at = last.ways.find_where(way => way.cost() == least) else panic("a round has a way")
  var placed = List<Booking>()
  for _, round in reverse rounds {
    way = round.ways[at]
    placed.push(Booking { ..round.booking, place: :aboard(way.lane) })
    at = way.previous
  }

  placed.reversed()
}

// With no joiners only the first crossing can be full, so the search above can try everything.
pub fn propose(plan: Plan) -> Proposal {
  claim every it in result.placed { it.place != :quay }

  if plan.bookings.all(it => it.vehicle.boards_at == :kirkhaven) {
    Proposal { placed: choose_lanes(search(plan)) }
  } else {
    whole_run.propose(plan, whole_run.tries_for(plan))
  }
}

spec fn has_every_vehicle_of(plan: Plan, other: Plan) -> Bool {
  every booking in other.bookings {
    any it in plan.bookings { it.id == booking.id and it.vehicle == booking.vehicle }
  }
}

// Carries out her proposal. Returns none if that would change nothing.
pub fn improve(plan: Plan, proposal: Proposal) -> Plan? {
  proved require every it in proposal.placed { it.place != :quay }

  // She never loses, adds or alters a vehicle.
  claim if result is some(after) {
    has_every_vehicle_of(after, plan) and has_every_vehicle_of(plan, after)
  }

  // She puts nobody off, and her plan can take this one's place with no id being used twice.
  claim if result is some(after) {
    every it in after.bookings { it.place != :quay or plan.bookings.has(it) }
  }

  claim if result is some(after) { after.next_id >= plan.next_id }
  claim if result is some(after) { keeps_waved(plan, after) }

  // Each move finds its own port's part of the lane.
  placed = proposal.placed.sorted_by(it => it.vehicle.island.call)
  unload = placed.map(it => Move { id: it.id, to: :quay })
  reload = placed.map(it => Move { id: it.id, to: it.place })

  var better = plan
  for at, move in unload + reload {
    // Anyone that she has taken off is still to be put back.
    invariant every it in better.bookings {
      is_due_back = any later in 0..placed.size {
        placed.size + later >= at and placed[later].id == it.id
      }

      it.place != :quay or plan.bookings.has(it) or is_due_back
    }

    better.move(move) catch _ { panic("her lanes were measured") }
  }

  if boat.places.all(place => better.queue(place) == plan.queue(place)) { none } else { better }
}

// A long notice would cover the page, so it only has this many names of those left behind.
const most_named = 3

fn left_behind(plan: Plan, stopped_short: Bool) -> Text {
  waiting = plan.queue(:quay)
  unplaced = waiting.filter(it => not plan.has_left(it.vehicle.boards_at))
  late = waiting.filter(it => plan.has_left(it.vehicle.boards_at))

  var text = ""
  if not unplaced.is_empty() {
    lack = if stopped_short { "She found no room" } else { "There's no room" }
    text += " {lack} for {words.some_names(unplaced, most_named)}."
  }

  if not late.is_empty() {
    text += " The boat has left without {words.some_names(late, max(most_named - unplaced.size, 0))}."
  }

  text
}

pub fn explain(before: Plan, after: Plan, stopped_short: Bool = false) -> Text {
  changed = after.bookings.filter(it => before.find(it.id)?.place != it.place)

  // The lanes are in island order just if nobody is boxed in.
  stuck = unloading.standings(after).count(it => it.is_boxed_in())
  var text = if before == after {
    "The skipper would leave it as it is."
  } else if changed.is_empty() and stuck == 0 {
    "The skipper put each lane in island order."
  } else if changed.is_empty() {
    "The skipper reordered those still to board."
  } else if changed.size > 3 {
    order = if stuck == 0 { ", in island order" } else { "" }
    "The skipper found new places for {changed.size} vehicles{order}."
  } else {
    sent =
      words.listed(changed.map(it => "{it.vehicle.name} to {words.place_name(it.place)}"), "and")
    order = if stuck == 0 { ", with each lane in island order" } else { "" }
    "The skipper sent {sent}{order}."
  }

  if stuck > 0 { text += " {stuck.with_noun("is", "are")} still boxed in." }
  text += left_behind(after, stopped_short)
  if stopped_short {
    text += " She stopped short of trying everything, so it may not be the best."
  }

  text
}
