import ./boat { Place, Port }
import ./helpers { Entry, car, joiner, middle, plan_of, plan_with_joiners, plan_of_what_fits, port }

fn names(bookings: [Booking]) -> Text { bookings.map(it => it.vehicle.name).join(" ") }

test "a vehicle is boxed in by all those ahead of it that stay aboard longer" {
  plan = plan_of([
    (port, car("Cal", island: :calfholm)),
    (port, car("Bru", island: :bruna)),
    (middle, car("Alone", island: :arnsay)),
    (port, car("Arn", island: :arnsay)),
    (port, car("Last", island: :calfholm)),
    (Place.quay, car("Waiting", island: :arnsay)),
  ])

  expect standings(plan).map(it => names(it.boxed_in_by)) == ["", "Cal", "Cal Bru", "", ""]
  expect standings(plan).map(it => names(it.boxes_in)) == ["Bru Arn", "Arn", "", "", ""]
}

test "those for earlier islands are ashore, and so are those left on the quay" {
  plan = plan_of([
    (port, car("Arn", island: :arnsay)),
    (port, car("Bru", island: :bruna)),
    (Place.quay, car("Waiting", island: :calfholm)),
  ])

  ashore =
    Island.all.map(island => names(plan.bookings.filter(it => is_done_with(it, :arriving(island)))))
  expect ashore == ["Waiting", "Arn Waiting", "Arn Bru Waiting"]
}

test "a joiner with no lane only counts as left once its port is past" {
  plan = plan_of([
    (Place.quay, joiner("Ann", :arnsay, island: :bruna)),
    (Place.quay, joiner("Bo", :bruna)),
  ])
  ashore =
    Island.all.map(island => names(plan.bookings.filter(it => is_done_with(it, :arriving(island)))))
  expect ashore == ["", "Ann", "Ann Bo"]
}

// Acts out the run. At each island the front vehicle drives off for as long as it's one for that
// island, and any others for it are stuck. Then its joiners drive on astern.
fn stuck_on_the_run(plan: Plan) -> List<Int> {
  var stuck = List<Int>()
  for lane in Lane.all {
    var deck = List<Booking>()
    for at, island in [Island.arnsay, Island.bruna, Island.calfholm] {
      deck += plan.queue(:aboard(lane)).filter(it => it.vehicle.boards_at == Port.all[at])
      while deck.first()?.vehicle.island == island { _ = deck.remove(0) }
      stuck += deck.filter(it => it.vehicle.island == island).map(it => it.id)
      deck.retain(it => it.vehicle.island != island)
    }
  }

  stuck.sorted()
}

test "those said to be boxed in are those who get stuck" (load: List<(Lane, Island)>) {
  plan = plan_of_what_fits(
    load.map(((lane, island)) => (Place.aboard(lane), car("Ann", island: island, length: 0.1)))
  )
  warned = standings(plan).filter(it => it.is_boxed_in()).map(it => it.booking.id)
  expect warned.sorted() == stuck_on_the_run(plan)
}

test "the stamp counts those who get stuck, or else those left behind" (load: List<Entry>) {
  plan = plan_with_joiners(load)
  stuck = stuck_on_the_run(plan).size
  waiting = plan.bookings.count(it => it.place == :quay)
  match (load.size, stuck, waiting) {
    (0, _, _) => expect verdict(plan) == :nothing_booked
    (_, 0, 0) => expect verdict(plan) == :clear
    (_, 0, _) => expect verdict(plan) == :left_behind(waiting)
    else => expect verdict(plan) == :boxed_in(stuck)
  }
}

test "an island's groups are what comes of acting out the run" (load: List<Entry>, island: Island) {
  plan = plan_with_joiners(load)
  sailed = Lane.all.flat_map(lane => plan.queue(:aboard(lane)))
  due = sailed.filter(it => it.vehicle.island == island)
  stuck = stuck_on_the_run(plan)

  groups = arrival(plan, island)
  expect groups.landed == sailed.filter(it => Int(it.vehicle.island) < Int(island))
  onward = sailed.filter(it => Int(it.vehicle.island) > Int(island))
  expect groups.staying == onward.filter(it => Int(it.vehicle.boards_at) <= Int(island))
  expect groups.joining == onward.filter(it => it.vehicle.boards_at.name == island.name)
  expect groups.joining_later == onward.filter(it => Int(it.vehicle.boards_at) > Int(island) + 1)
  expect groups.free == due.filter(it => not stuck.has(it.id))
  expect groups.boxed_in.map(it => it.booking) == due.filter(it => stuck.has(it.id))
}
