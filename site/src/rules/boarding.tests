import ./helpers { car, joiner, middle, plan_of, port, towing }

test "the script goes lane by lane from the bow, and ends with those who stay behind" {
  plan = plan_of([
    (middle, car("the vet", island: :bruna)),
    (Place.quay, car("Di")),
    (port, towing(car("Ann"))),
    (middle, car("Cy")),
  ])

  expect script(plan).lines() == [
    "At Kirkhaven:",
    "Port lane:",
    "1. Ann, with the flatbed trailer, for Arnsay.",
    "Middle lane:",
    "2. The vet, for Bruna.",
    "3. Cy, for Arnsay.",
    "Staying on the quay: Di.",
  ]
}

test "the script goes port by port, and names each port that has anyone to board" {
  plan = plan_of([
    (port, joiner("Ann", :bruna)),
    (Place.quay, joiner("Bo", :arnsay)),
    (middle, joiner("Cy", :bruna)),
    (middle, car("Di")),
  ])

  expect script(plan).lines() == [
    "At Kirkhaven:",
    "Middle lane:",
    "1. Di, for Arnsay.",
    "At Arnsay:",
    "Staying on the quay: Bo.",
    "At Bruna:",
    "Port lane:",
    "2. Ann, for Calfholm.",
    "Middle lane:",
    "3. Cy, for Calfholm.",
  ]
}

test "the ramp goes up after a port's last, but not before anyone is aboard" {
  var plan = plan_of([Port.arnsay, Port.arnsay, Port.bruna].map(it => (port, joiner("Ann", it))))
  for at, is_due in [false, false, true, false] {
    expect is_between_ports(plan) == is_due
    plan.wave_on(at + 1)
  }
}
