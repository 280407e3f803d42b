import ./boat { Place }
import ./helpers { car, joiner, plan_of, port }

test "Wave aboard shows the next call's crossing, or else the last call's, or else the first" {
  expect at_the_ramp(plan_of([(Place.quay, joiner("Ann", :bruna))])) == :leaving(:kirkhaven)
  var plan =
    plan_of([(port, car("Ann")), (port, joiner("Bo", :arnsay)), (port, joiner("Cy", :bruna))])
  for at, from in [Port.kirkhaven, Port.arnsay, Port.bruna, Port.bruna] {
    expect at_the_ramp(plan) == :leaving(from)
    plan.wave_on(at + 1)
  }
}
