// How the skipper shares out the lanes when some vehicles join at an island. With three crossings
// to fill, there are too many ways to keep them all. So she follows one at a time, and drops it as
// soon as it can't fit or can't beat the best that she has.
import ../boat { Lane, Meters, Port }
import ../plans { Booking, Plan, length_taken }
import ../unloading
import ../vehicles { Vehicle }
import ./proposals { Proposal }

// With up to this many bookings, she tries for as long as it takes.
const always_best_up_to = 14

// With more, she has this many tries to make room, and as many again to better the deck.
const usual_tries = 2_000_000

// What it costs to put a vehicle in a lane, without and with one there that makes the whole run.
data Choice { lane: Lane, cost: Int = 0, cost_behind_through: Int = 0 }

fn Choice.cost_with(self, has_through: Bool) -> Int {
  if has_through { @cost_behind_through } else { @cost }
}

// A vehicle that's to be placed, which is on the crossings `from..to`. A twin is just like the one
// before it.
data Rider {
  id: Int,
  length: Meters,
  from: Int,
  to: Int,
  choices: List<Choice>,
  is_twin: Bool = false,
}

fn Rider.is_like(self, other: Rider) -> Bool {
  (@length, @from, @to) == (other.length, other.from, other.to) and @choices == other.choices
}

fn rider_for(booking: Booking, cost_in: fn(Lane) -> Choice) -> Rider {
  vehicle = booking.vehicle
  lanes = Lane.all.filter(lane => vehicle.is_low_enough_for(lane))
  Rider {
    id: booking.id,
    length: vehicle.full_length(),
    from: vehicle.boards_at.call,
    to: vehicle.island.call,
    choices: lanes.map(cost_in).sorted_by(it => it.cost),
  }
}

// One more boxed in costs more than changing every vehicle's lane.
fn choice(plan: Plan, waved: [Booking], booking: Booking, lane: Lane) -> Choice {
  change = if booking.place == :quay or booking.place == :aboard(lane) { 0 } else { 1 }
  boxed_in = change + plan.bookings.size + 1
  cost = if unloading.would_be_boxed_in(booking, lane, waved) { boxed_in } else { change }

  // Each port's vehicles go in island order. So unless it's waved, only one that makes the whole
  // run can be in anyone's way, and only in that of one from Arnsay to Bruna.
  is_exposed = booking.vehicle.boards_at == :arnsay and booking.vehicle.island == :bruna
  Choice { lane, cost, cost_behind_through: if is_exposed { boxed_in } else { cost } }
}

// `spare` is what will be left of all three lanes together, however they're shared out.
data Crossing { room: [Meters; 3], spare: Meters, shortest: Meters }

// Whether more is left in scraps that nobody can use than there is to spare.
fn Crossing.is_hopeless(self) -> Bool {
  @room.sum(it => if it < @shortest { it } else { 0.0 }) > @spare
}

fn crossing(port: Port, waved: [Booking], riders: [Rider]) -> Crossing {
  var room: [Meters; 3] = [0.0; 3]
  for lane in Lane.all {
    room[Int(lane)] = lane.length - length_taken(waved, lane, port)
  }

  lengths = riders.filter(it => it.from <= port.call < it.to).map(it => it.length)
  Crossing { room, spare: room.sum() - lengths.sum(), shortest: lengths.min() else 0.0 }
}

// A lane for each of some riders, by id, and what those lanes cost in all.
data Sharing { cost: Int = 0, lanes: List<(Int, Lane)> = [] }

// Group 0 has those who make several crossings. After it comes a group for each crossing, in the
// order of the run, of those who make that one alone.
fn Rider.group(self) -> Int {
  if @to - @from > 1 { 0 } else { 1 + @from }
}

// Once the first group is placed, the others share no crossing, and can be solved one by one.
fn in_groups(riders: [Rider]) -> List<List<Rider>> {
  var groups = List.filled(1 + Port.all.size, List<Rider>())

  // The hardest to place go first, and with them any who could box another in.
  for next in riders.sorted_by(
    it => (it.from - it.to, -it.length.units, it.choices.size, it.from)
  ) {
    edit group = groups[next.group()]
    is_twin = group.last() is some(last) and last.is_like(next)
    group.push(Rider { ..next, is_twin })
  }

  groups
}

// `through` counts those in each lane who make the whole run.
type Search { crossings: List<Crossing>, through: [Int; 3] = [0; 3], tries_left: Int }

// A count of -1 takes the rider off again.
fn Search.add(edit self, rider: Rider, lane: Lane, count: Int) {
  for at in rider.from..rider.to { @crossings[at].room[Int(lane)] -= rider.length * count }
  if rider.to - rider.from == Port.all.size { @through[Int(lane)] += count }
}

fn Search.can_go_on(self, rider: Rider, lane: Lane) -> Bool {
  for at in rider.from..rider.to {
    if @crossings[at].room[Int(lane)] < 0.0 or @crossings[at].is_hopeless() { return false }
  }

  true
}

// The cheapest sharing under `limit` of a group's riders from `at` on, and after the first group of
// all the others. `chosen` is which of its choices the rider before took.
fn Search.cheapest(
  edit self,
  groups: [List<Rider>],
  group: Int,
  at: Int,
  chosen: Int,
  take limit: Int,
) -> Sharing? {
  rider = groups[group].get(at)
    else return if group == 0 { @finish(groups, limit) } else { Sharing {} }

  // Swapping twins changes nothing, so they're only tried one way round.
  var best: Sharing? = none
  for index in (if rider.is_twin { chosen } else { 0 })..rider.choices.size {
    lane = rider.choices[index].lane
    cost = rider.choices[index].cost_with(@through[Int(lane)] > 0)
    if cost >= limit or @tries_left == 0 { continue }

    @tries_left -= 1
    @add(rider, lane, 1)
    rest = if @can_go_on(rider, lane) {
      @cheapest(groups, group, at + 1, index, limit - cost)
    } else {
      none
    }

    @add(rider, lane, -1)

    var sharing = rest else continue
    sharing.cost += cost
    sharing.lanes.push((rider.id, lane))
    limit = sharing.cost
    best = sharing
  }

  best
}

fn Search.finish(edit self, groups: [List<Rider>], limit: Int) -> Sharing? {
  var whole = Sharing {}
  for group in 1..groups.size {
    part = try @cheapest(groups, group, 0, 0, limit - whole.cost)
    whole.cost += part.cost
    whole.lanes += part.lanes
  }

  whole
}

// Gives the bookings the lanes that cost least, unless it finds none that cost less than `limit`.
fn share_out(
  bookings: [Booking],
  waved: [Booking],
  limit: Int,
  edit tries: Int,
  choice_of: fn(Booking, Lane) -> Choice,
) -> List<Booking>? {
  claim if result is some(placed) {
    every it in placed { it.place != :quay }
  }

  riders = bookings.map(it => rider_for(it, lane => choice_of(it, lane)))
  var search = Search {
    crossings: Port.all.map(port => crossing(port, waved, riders)),
    tries_left: tries,
  }

  if limit == 0 or search.crossings.any(it => it.is_hopeless()) { return none }
  sharing = search.cheapest(in_groups(riders), 0, 0, 0, limit)
  tries = search.tries_left
  lanes = Map.of((try sharing).lanes, it => it)
  bookings.map(it => Booking {
    ..it,
    place: :aboard(lanes.get(it.id) else panic("a sharing places all")),
  })
}

// Gives the bookings the first lanes that it finds room in. Every lane costs 0 here, so the first
// sharing that fits is under a limit of 1, and as nothing can be cheaper, the search ends there.
fn fit_anyhow(bookings: [Booking], waved: [Booking], edit tries: Int) -> List<Booking>? {
  share_out(bookings, waved, 1, edit tries, (_, lane) => Choice { lane, cost: 0 })
}

fn lane_with_room(waved: [Booking], placed: [Booking], vehicle: Vehicle) -> Lane? {
  Lane.all.first_where(lane => {
    vehicle.is_low_enough_for(lane) and Port.all.all(port => {
      taken = length_taken(waved, lane, port) + length_taken(placed, lane, port)
      not vehicle.is_on(port) or taken + vehicle.full_length() <= lane.length
    })
  })
}

// Takes those on the quay in turn, wherever room can be made.
fn make_room(plan: Plan, waved: [Booking], take tries: Int) -> Proposal {
  claim every it in result.placed { it.place != :quay }

  var placed = plan.bookings.filter(it => it.place != :quay and not plan.is_waved(it.id))
  var stopped_short = false
  for booking in plan.queue(:quay) {
    if plan.has_left(booking.vehicle.boards_at) { continue }
    if lane_with_room(waved, placed, booking.vehicle) is some(lane) {
      placed.push(Booking { ..booking, place: :aboard(lane) })
      continue
    }

    // One that's hard to place mustn't use up the tries of all those behind it.
    var share = tries / 3
    tries -= share
    if fit_anyhow(copy placed + [booking], waved, edit share) is some(found) {
      placed = found
    } else if share == 0 {
      stopped_short = true
    }

    tries += share
  }

  Proposal { placed, stopped_short }
}

fn as_booked(plan: Plan, placed: Booking) -> Booking {
  plan.find(placed.id) else panic("she only places bookings")
}

fn cost_of(plan: Plan, waved: [Booking], placed: [Booking]) -> Int {
  through = placed.filter(it => Port.all.all(port => it.vehicle.is_on(port)))
  placed.sum(it => {
    :aboard(lane) = it.place else panic("she has given it a lane")
    choice(plan, waved, as_booked(plan, it), lane)
      .cost_with(through.any(other => other.place == it.place))
  })
}

pub fn tries_for(plan: Plan) -> Int {
  if plan.bookings.size <= always_best_up_to { Int.max_value() } else { usual_tries }
}

// She starts from the lanes as they are, and only ever trades them for better. So however few her
// tries, the plan gets no worse.
pub fn propose(plan: Plan, take tries: Int) -> Proposal {
  claim every it in result.placed { it.place != :quay }

  waved = plan.bookings.filter(it => plan.is_waved(it.id))
  first = make_room(plan, waved, tries)
  sailing = first.placed.map(it => as_booked(plan, it))
  limit = cost_of(plan, waved, first.placed)
  better = share_out(sailing, waved, limit, edit tries, (it, lane) => choice(plan, waved, it, lane))
  Proposal { placed: better else first.placed, stopped_short: first.stopped_short or tries == 0 }
}
