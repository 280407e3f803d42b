import random
import ../boat { Island, Place }
import ../boarding
import ../helpers { Entry, car, ordinary_load, plan_of_what_fits, plan_with_joiners }
import ../skipper

fn after(plan: Plan, proposal: Proposal) -> Plan { proposals.carry_out(plan, proposal) else plan }

// Acts out the run for one lane, whose vehicles are given in the order in which they drive on.
// Returns how many get stuck, or none if they don't fit.
fn act_out(lane: Lane, queue: [Vehicle]) -> Int? {
  var deck = List<Vehicle>(), stuck = 0
  for (from, to) in [
    (Port.kirkhaven, Island.arnsay),
    (Port.arnsay, Island.bruna),
    (Port.bruna, Island.calfholm),
  ] {
    deck += queue.filter(it => it.boards_at == from)
    if deck.sum(it => it.length + (it.trailer?.length else 0.0)) > lane.length { return none }
    while deck.first()?.island == to { _ = deck.remove(0) }
    stuck += deck.count(it => it.island == to)
    deck.retain(it => it.island != to)
  }

  is_tall = queue.any(it => it.height > 2.1 or (it.trailer is some(towed) and towed.height > 2.1))
  if lane == :starboard and is_tall { none } else { stuck }
}

fn in_turn(plan: Plan, queue: [Booking]) -> List<Booking> {
  waved = queue.filter(it => plan.ticks.has(it.id))
  rest = queue.filter(it => not plan.ticks.has(it.id))
  waved + rest.sorted_by(it => (Int(it.vehicle.boards_at), Int(it.vehicle.island)))
}

// Tries every lane for each of `rest`. Returns the fewest boxed in and then the fewest changes of
// lane, or none if they can't all go.
fn fewest(plan: Plan, placed: [Booking], rest: [Booking]) -> (Int, Int)? {
  var stuck = 0
  for lane in Lane.all {
    stuck += try act_out(
      lane,
      in_turn(plan, placed.filter(it => it.place == :aboard(lane))).map(it => it.vehicle),
    )
  }

  next = rest.first() else return (stuck, placed.count(it => not plan.bookings.has(it)))
  Lane.all
    .filter_map(
      lane => fewest(plan, placed + [Booking { ..next, place: :aboard(lane) }], rest[1..])
    )
    .min()
}

fn stuck_in(plan: Plan) -> Int {
  Lane.all.sum(lane => {
    act_out(lane, plan.queue(:aboard(lane)).map(it => it.vehicle)) else panic("a plan fits")
  })
}

// What she aims at, in her order. Less is better.
fn marks(before: Plan, plan: Plan) -> (List<Bool>, Int, Int) {
  left = before.bookings
    .sorted_by(it => it.place == :quay)
    .map(it => plan.find(it.id)?.place == Place.quay)
  (left, stuck_in(plan), plan.bookings.count(it => not before.bookings.has(it)))
}

fn expect_her_best(before: Plan) {
  waved = before.bookings.filter(it => before.ticks.has(it.id))
  var sailing = before.bookings.filter(it => it.place != :quay and not waved.has(it))
  for next in before.queue(:quay) {
    is_late = waved.any(it => Int(it.vehicle.boards_at) > Int(next.vehicle.boards_at))
    if not is_late and fewest(before, waved, copy sailing + [next]) is not none {
      sailing.push(next)
    }
  }

  proposal = skipper.propose(before)
  plan = after(before, proposal)
  (_, stuck, changes) = marks(before, plan)
  expect not proposal.stopped_short
  expect boarding.order(plan).map(it => it.id).sorted()
    == (waved + sailing).map(it => it.id).sorted()
  expect fewest(before, waved, sailing) == (stuck, changes)
  for lane in Lane.all {
    expect plan.queue(:aboard(lane)) == in_turn(plan, plan.queue(:aboard(lane)))
  }
}

fn after_waving(take plan: Plan, count: Int) -> Plan {
  for _ in 0..count { plan.wave_on(boarding.next_call(plan)?.id else break) }
  plan
}

type Load = List<Entry> where it.size <= 7
type Few = Int where 0 <= it <= 5

test "with joiners, she does as well as trying everything" (load: Load, waved: Few) {
  expect_her_best(after_waving(plan_with_joiners(load), waved))
}

// Few sizes make for twins and exact fits, and long ones leave some behind.
test "she does as well when the boat is tight, and many are alike" {
  var dice = random.new(u64(each(0..150)))
  lengths: List<Meters> = [8.0, 11.0, 14.0, 14.0, 16.0]
  load = List.filled_by(8, _ => {
    from = dice.below(3) * dice.below(2)
    vehicle = car(
      "Ann",
      island: Island.all[from + dice.below(3 - from)],
      length: lengths[dice.below(lengths.size)],
      height: if dice.below(4) == 0 { 3.0 } else { 1.5 },
      boards_at: Port.all[from],
    )
    (boat.places[dice.below(4)], vehicle)
  })

  expect_her_best(after_waving(plan_of_what_fits(load), dice.below(2) * dice.below(6)))
}

test "with no joiners, this search does as well as the other" {
  before = ordinary_load(each(0..10), 16, joiners_in_ten: 0)
  expect marks(before, after(before, propose(before, Int.max_value())))
    == marks(before, after(before, skipper.propose(before)))
}

test "however few her tries, she makes nothing worse, and says so unless she did her best" {
  before = after_waving(ordinary_load(each(0..10), 24), each(0, 3))
  best = marks(before, after(before, propose(before, Int.max_value())))
  for tries in [0, 10, 100, 1000] {
    proposal = propose(before, tries)
    found = marks(before, after(before, proposal))
    expect best <= found <= marks(before, before)
    expect proposal.stopped_short or found == best
  }
}

test "only more than 14 bookings limit her tries" {
  expect tries_for(ordinary_load(0, 14)) == Int.max_value()
  expect tries_for(ordinary_load(0, 15)) == usual_tries
}
