import ./boat { Place }
import ./helpers { car, joiner, middle, names_in, plan_of, port, with_ticks }
import ./moves
import ./plans { UndoRefusal }

fn deck() -> Plan {
  plan_of([(port, car("Ann")), (port, car("Bo")), (middle, car("Cy"))])
}

test "Undo is refused if it would move a waved vehicle, or put another ahead of it" {
  (change, id) = each(
    (Change.move(Move { id: 2, to: port, ahead_of: 1 }), 2),
    (Change.move(Move { id: 1, to: middle, ahead_of: 3 }), 1),
    (Change.strike_out(1), 2),
  )
  var plan = deck()
  step = make(edit plan, change).undo
  plan.wave_on(id)
  before = copy plan
  expect retrace(edit plan, step) fails UndoRefusal.waved([_])
  expect plan == before
}

test "Undo of an amendment or of a move astern keeps the ticks that were given since" {
  var plan = deck()
  step = make(
    edit plan,
    each(Change.amend(1, car("Anne", length: 9.0)), Change.move(Move { id: 2, to: middle })),
  ).undo
  plan = with_ticks(plan, [1, 1, 0])
  _ = retrace(edit plan, step)
  expect (names_in(plan, port), plan.ticks) == ("Ann, Bo", [1, 3])
}

test "the eraser's ticks come back in their order, and only go again while they're all there" {
  var plan = deck()
  for id in [3, 1] { plan.wave_on(id) }
  undo = make(edit plan, :erase(each(Erasure.ticks, Erasure.deck, Erasure.bookings(deck())))).undo
  expect plan.ticks.is_empty()
  redo = retrace(edit plan, undo)
  expect plan.bookings == deck().bookings and plan.ticks == [3, 1]

  plan.wave_on(2)
  expect retrace(edit plan, redo) fails UndoRefusal.waved([_])
  for _ in 0..2 { plan.back_one() }
  expect retrace(edit plan, redo) fails UndoRefusal.tick_taken_back
  plan.wave_on(1)
  _ = retrace(edit plan, redo)
  expect plan.ticks.is_empty()
}

test "Undo and Redo give no lane to a vehicle that the boat has left behind" {
  var plan = plan_of([(port, car("Ann")), (each(port, middle), joiner("Bo", :arnsay))])
  step = make(edit plan, each(Change.strike_out(1), Change.move(Move { id: 1, to: :quay }))).undo
  plan.wave_on(2)
  expect retrace(edit plan, step) fails UndoRefusal.boat_has_left(_)
  plan.back_one()
  _ = retrace(edit plan, step)
  expect plan.find(1)?.place == port
}

type Index = Int where 0 <= it <= 3

type Act =
  | wave_on
  | back_one
  | undo
  | redo
  | skipper
  | book
  | rub_out
  | clear_deck
  | new_page
  | strike_out(Index)
  | move(from: Index, to: Place, ahead: Index)
  | swap(Index, Index)

fn change_for(act: Act, plan: Plan) -> Change? {
  match act {
    :skipper => :ask_the_skipper
    :book => :book(car("Di", island: :bruna))
    :rub_out => :erase(:ticks)
    :clear_deck => :erase(:deck)
    :new_page => :erase(:bookings(deck()))
    :strike_out(at) => :strike_out(try plan.bookings.get(at)?.id)
    :move(at, to, ahead) => :move(moves.to_position(plan, try plan.bookings.get(at)?.id, to, ahead))
    :swap(at, other) => :swap(try plan.bookings.get(at)?.id, try plan.bookings.get(other)?.id)
    else => none
  }
}

// Where each of these vehicles stands: its lane, and all who are ahead of it.
fn spots(plan: Plan, ids: [Int]) -> List<(Place, List<Int>)?> {
  ids.map(id => {
    booking = try plan.find(id)
    queue = plan.queue(booking.place).map(it => it.id)
    some((booking.place, queue[..try queue.find(id)].map(it => it)))
  })
}

// A step, with the ticks before and after it if it was the eraser's.
data Remembered { step: UndoStep, swap: (List<Int>, List<Int>)? }

fn expect_to_retrace(
  edit plan: Plan,
  edit aboard: List<Int>,
  edit from: List<Remembered>,
  edit to: List<Remembered>,
) {
  last = from.pop() else return
  reached = plan.bookings.filter(it => aboard.has(it.id)).map(it => it.vehicle.boards_at.call).max()
  is_late = last.step.plan.bookings.any(it => {
    it.place != :quay and not aboard.has(it.id) and it.vehicle.boards_at.call < (reached else 0)
  })

  is_allowed = if last.swap is some((left, _)) {
    aboard == left
  } else {
    spots(last.step.plan, aboard) == spots(plan, aboard) and not is_late
  }

  step = retrace(edit plan, last.step) catch _ {
    expect not is_allowed
    return from.push(last)
  }

  expect is_allowed
  if last.swap is some((_, brought)) { aboard = brought }
  to.push(Remembered { step, swap: last.swap.map(it => (it.1, it.0)) })
}

fn expect_as_recorded(take plan: Plan, acts: [Act]) {
  var aboard = List<Int>(), past = List<Remembered>(), future = List<Remembered>()
  for act in acts {
    before = copy plan
    match act {
      :wave_on => {
        next = boarding.order(plan).first_where(it => not aboard.has(it.id)) else continue
        expect boarding.next_call(plan) == next
        _ = make(edit plan, :wave_on(next.id))
        aboard.push(next.id)
      }
      :back_one => {
        _ = make(edit plan, :back_one)
        _ = aboard.pop()
      }
      :undo => expect_to_retrace(edit plan, edit aboard, edit past, edit future)
      :redo => expect_to_retrace(edit plan, edit aboard, edit future, edit past)
      else => {
        change = change_for(act, plan) else continue
        step = make(edit plan, change).undo catch _ { continue }
        if plan == before { continue }
        var remembered = Remembered { step, swap: none }
        if change is :erase(_) { remembered.swap = (List<Int>(), replace(edit aboard, [])) }
        past.push(remembered)
        future.clear()
        expect spots(plan, aboard) == spots(before, aboard)
      }
    }

    expect plan.ticks == aboard
    reached =
      plan.bookings.filter(it => aboard.has(it.id)).map(it => it.vehicle.boards_at.call).max()
    for it in plan.bookings.filter(it => it.place != :quay and not aboard.has(it.id)) {
      expect it.vehicle.boards_at.call >= (reached else 0)
    }
  }
}

test "any morning goes as a plain record of who is aboard says it should" (acts: List<Act>) {
  expect_as_recorded(deck(), acts)
}

test "so does one with joiners, and the boat never sails without one who has a lane" (
  acts: List<Act>,
) {
  plan = plan_of([
    (port, car("Ann")),
    (port, joiner("Bo", :arnsay)),
    (middle, joiner("Cy", :bruna)),
    (Place.quay, joiner("Di", :arnsay, island: :bruna)),
  ])

  // Few mornings would get past Kirkhaven by chance.
  start: List<Act> = [:move(0, :quay, 0), :wave_on]
  expect_as_recorded(plan, acts)
  expect_as_recorded(plan, start + acts)
}
