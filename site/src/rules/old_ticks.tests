import ./helpers { car, middle, plan_of, port, starboard }

test "an older book's ticks are taken up to the first that it didn't show" {
  ticks = boarding.order(plan_of([(port, car("Ann")), (port, car("Bo")), (starboard, car("Cy"))]))
    .map(tick_for)
  var plan = plan_of([(port, car("Ann")), (middle, car("Bo")), (starboard, car("Cy"))])
  adopt(edit plan, ticks)
  expect plan.ticks == [1]
}
