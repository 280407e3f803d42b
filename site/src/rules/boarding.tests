import ./helpers { car, middle, plan_of, port, towing }

test "the script goes lane by lane from the bow, and ends with those who stay behind" {
  plan = plan_of([
    (middle, car("the vet", island: :bruna)),
    (Place.quay, car("Di")),
    (port, towing(car("Ann"))),
    (middle, car("Cy")),
  ])

  expect script(plan).lines() == [
    "Port lane:",
    "1. Ann, with the flatbed trailer, for Arnsay.",
    "Middle lane:",
    "2. The vet, for Bruna.",
    "3. Cy, for Arnsay.",
    "Staying on the quay: Di.",
  ]
}

test "a tick doesn't count once its vehicle has been given another lane" {
  ticks = order(plan_of([(port, car("Ann")), (port, car("Bo"))])).map(tick_for)
  expect count_waved(order(plan_of([(port, car("Ann")), (middle, car("Bo"))])), ticks) == 1
}
