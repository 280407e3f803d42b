import ./helpers { car, middle, plan_of, port, starboard, towing }

test "the script goes lane by lane from the bow, and ends with those who stay behind" {
  plan = plan_of([
    (middle, car("the vet", island: :bruna)),
    (Place.quay, car("Di")),
    (port, towing(car("Ann"))),
    (middle, car("Cy")),
  ])

  expect script(plan).lines() == [
    "Port lane:",
    "1. Ann, with the flatbed trailer, for Arnsay.",
    "Middle lane:",
    "2. The vet, for Bruna.",
    "3. Cy, for Arnsay.",
    "Staying on the quay: Di.",
  ]
}

test "an older book's ticks are taken up to the first that it didn't show" {
  ticks =
    order(plan_of([(port, car("Ann")), (port, car("Bo")), (starboard, car("Cy"))])).map(tick_for)
  var plan = plan_of([(port, car("Ann")), (middle, car("Bo")), (starboard, car("Cy"))])
  adopt_ticks(edit plan, ticks)
  expect plan.ticks == [1]
}
