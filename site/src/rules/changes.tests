import ./helpers { car, middle, names_in, plan_of, port, with_ticks }
import ./plans { StepRefusal }

fn deck() -> Plan {
  plan_of([(port, car("Ann")), (port, car("Bo")), (middle, car("Cy"))])
}

test "Undo is refused if it would move a waved vehicle, or put another ahead of it" {
  (change, id) = each(
    (Change.move(Move { id: 2, to: port, ahead_of: 1 }), 2),
    (Change.move(Move { id: 1, to: middle, ahead_of: 3 }), 1),
    (Change.strike_out(1), 2),
  )
  var plan = deck()
  step = make(edit plan, change)
  plan.wave_on(id)
  before = copy plan
  expect retrace(edit plan, step) fails StepRefusal.waved([_])
  expect plan == before
}

test "Undo of an amendment or of a move astern keeps the ticks that were given since" {
  var plan = deck()
  step = make(
    edit plan,
    each(Change.amend(1, car("Anne", length: 9.0)), Change.move(Move { id: 2, to: middle })),
  )
  plan = with_ticks(plan, [1, 1, 0])
  _ = retrace(edit plan, step)
  expect (names_in(plan, port), plan.ticks) == ("Ann, Bo", [1, 3])
}

test "the eraser's ticks come back in their order, and only go again while they're all there" {
  var plan = deck()
  for id in [3, 1] { plan.wave_on(id) }
  undo = make(edit plan, :erase(each(Erasure.ticks, Erasure.deck, Erasure.bookings(deck()))))
  expect plan.ticks.is_empty()
  redo = retrace(edit plan, undo)
  expect plan.bookings == deck().bookings and plan.ticks == [3, 1]

  plan.wave_on(2)
  expect retrace(edit plan, redo) fails StepRefusal.waved([_])
  for _ in 0..2 { plan.back_one() }
  expect retrace(edit plan, redo) fails StepRefusal.tick_taken_back
  plan.wave_on(1)
  _ = retrace(edit plan, redo)
  expect plan.ticks.is_empty()
}
