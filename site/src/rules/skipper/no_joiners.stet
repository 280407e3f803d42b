// How the skipper shares out the lanes when everyone boards at Kirkhaven. Only the first crossing
// can be full then, so she can keep every way of filling it, and add one vehicle at a time to all.
import ../boat { Lane, Meters }
import ../plans { Booking, Plan }
import ../unloading
import ./proposals { Proposal }

// The deck with the vehicles so far on it. `room` is what's left in each lane, `lane` is where the
// latest vehicle went, and `previous` is the position of the deck that this one builds on.
data Deck {
  room: [Meters; 3],
  boxed_in: Int = 0,
  lane_changes: Int = 0,
  lane: Lane = :port,
  previous: Size = 0,
}

fn Deck.cost(self) -> (Int, Int) { (@boxed_in, @lane_changes) }

// The decks that there can be once a vehicle has been added.
data Round { booking: Booking, decks: List<Deck> }

// Of the decks that leave the same room, only the one that costs least is kept. So the lanes'
// lengths limit their number, however many vehicles there are.
fn decks_with(booking: Booking, earlier: [Deck], waved: [Booking]) -> List<Deck> {
  length = booking.vehicle.full_length()
  lanes = Lane.all.filter(lane => booking.vehicle.is_low_enough_for(lane))

  // The rest go in island order, so only a waved vehicle can be in its way.
  blocked = lanes.filter(lane => unloading.would_be_boxed_in(booking, lane, waved))

  var best = Map<[Meters; 3], Deck>()
  for previous, deck in earlier {
    for lane in lanes {
      if deck.room[Int(lane)] < length { continue }
      var next = Deck { ..deck, lane, previous }
      next.room[Int(lane)] -= length
      if blocked.has(lane) { next.boxed_in += 1 }
      if booking.place != :aboard(lane) { next.lane_changes += 1 }
      if best.get(next.room) is some(rival) and rival.cost() <= next.cost() { continue }
      best[next.room] = next
    }
  }

  best.values()
}

fn room_behind(waved: [Booking], lane: Lane) -> Meters {
  lane.length - waved.filter(it => it.place == :aboard(lane)).sum(it => it.vehicle.full_length())
}

fn search(plan: Plan) -> List<Round> {
  waved = plan.bookings.filter(it => plan.is_waved(it.id))
  var rounds = List<Round>()
  var decks: List<Deck> = [
    Deck {
      room: [
        room_behind(waved, :port),
        room_behind(waved, :middle),
        room_behind(waved, :starboard),
      ],
    },
  ]
  for booking in plan.bookings.sorted_by(it => it.place == :quay) {
    if plan.is_waved(booking.id) { continue }
    next_decks = decks_with(booking, decks, waved)
    if next_decks.is_empty() { continue }
    decks = next_decks
    rounds.push(Round { booking, decks })
  }

  rounds
}

// Follows the best of the last decks back, to find each vehicle's lane.
fn choose_lanes(rounds: [Round]) -> List<Booking> {
  claim every it in result { it.place != :quay }

  last = rounds.last() else return []
  least = last.decks.map(deck => deck.cost()).min()
  var at = last.decks.find_where(deck => deck.cost() == least) else panic("a round has a deck")
  var placed = List<Booking>()
  for _, round in reverse rounds {
    deck = round.decks[at]
    placed.push(Booking { ..round.booking, place: :aboard(deck.lane) })
    at = deck.previous
  }

  placed.reversed()
}

pub fn propose(plan: Plan) -> Proposal { Proposal { placed: choose_lanes(search(plan)) } }
