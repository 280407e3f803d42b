// How the skipper shares out the lanes when everyone boards at Kirkhaven. Only the first crossing
// can be full then, so she can keep every way of filling it, and add one vehicle at a time to all.
import ../boat { Lane, Meters }
import ../plans { Booking, Plan }
import ../unloading
import ./proposals { Proposal }

// One way to share out the vehicles so far. `room` is what's left in each lane, `lane` is where the
// latest vehicle went, and `previous` is the position of the way that this one builds on.
data Way {
  room: [Meters; 3],
  boxed_in: Int = 0,
  lane_changes: Int = 0,
  lane: Lane = :port,
  previous: Size = 0,
}

fn Way.cost(self) -> (Int, Int) { (@boxed_in, @lane_changes) }

data Round { booking: Booking, ways: List<Way> }

// Of the ways that leave the same room, only the one that costs least is kept. So the lanes'
// lengths limit their number, however many vehicles there are.
fn ways_to_add(booking: Booking, earlier: [Way], waved: [Booking]) -> List<Way> {
  length = booking.vehicle.full_length()
  lanes = Lane.all.filter(lane => booking.vehicle.is_low_enough_for(lane))

  // The rest go in island order, so only a waved vehicle can be in its way.
  blocked = lanes.filter(lane => {
    waved.any(it => it.place == :aboard(lane) and unloading.stays_longer(it, booking))
  })

  var best = Map<[Meters; 3], Way>()
  for previous, way in earlier {
    for lane in lanes {
      if way.room[Int(lane)] < length { continue }
      var next = Way { ..way, lane, previous }
      next.room[Int(lane)] -= length
      if blocked.has(lane) { next.boxed_in += 1 }
      if booking.place != :aboard(lane) { next.lane_changes += 1 }
      if best.get(next.room) is some(rival) and rival.cost() <= next.cost() { continue }
      best[next.room] = next
    }
  }

  best.values()
}

fn room_behind(waved: [Booking], lane: Lane) -> Meters {
  lane.length - waved.filter(it => it.place == :aboard(lane)).sum(it => it.vehicle.full_length())
}

fn search(plan: Plan) -> List<Round> {
  waved = plan.bookings.filter(it => plan.is_waved(it.id))
  var rounds = List<Round>()
  var ways: List<Way> = [
    Way {
      room: [
        room_behind(waved, :port),
        room_behind(waved, :middle),
        room_behind(waved, :starboard),
      ],
    },
  ]
  for booking in plan.bookings.sorted_by(it => it.place == :quay) {
    if plan.is_waved(booking.id) { continue }
    next_ways = ways_to_add(booking, ways, waved)
    if next_ways.is_empty() { continue }
    ways = next_ways
    rounds.push(Round { booking, ways })
  }

  rounds
}

// Follows the best of the last ways back, to find each vehicle's lane.
fn choose_lanes(rounds: [Round]) -> List<Booking> {
  claim every it in result { it.place != :quay }

  last = rounds.last() else return []
  least = last.ways.map(way => way.cost()).min()
  var at = last.ways.find_where(way => way.cost() == least) else panic("a round has a way")
  var placed = List<Booking>()
  for _, round in reverse rounds {
    way = round.ways[at]
    placed.push(Booking { ..round.booking, place: :aboard(way.lane) })
    at = way.previous
  }

  placed.reversed()
}

pub fn propose(plan: Plan) -> Proposal { Proposal { placed: choose_lanes(search(plan)) } }
