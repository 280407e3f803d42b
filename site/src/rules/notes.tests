import ./boat { Place, Port }
import ./helpers { Entry, car, middle, plan_of, plan_with_joiners, port }
import ./plans { Move, MoveRefusal }

fn margin(plan: Plan) -> List<Text> {
  plan.bookings.map(booking => beside_vehicle(plan, booking, none)?.text else "")
}

test "a vehicle can be boxed in and in the way at once, and a long list is cut short" {
  plan = plan_of([
    (port, car("Cal", island: :calfholm)),
    (port, car("Bru", island: :bruna)),
    (port, car("Ann", island: :arnsay)),
    (port, car("Arn", island: :arnsay)),
    (port, car("Last", island: :calfholm)),
  ])

  expect margin(plan) == [
    "Stays on to Calfholm, but ahead of Bru and 2 more.",
    "Boxed in at Bruna by Cal, and ahead of Ann and Arn.",
    "Boxed in at Arnsay by Cal and Bru.",
    "Boxed in at Arnsay by Cal and Bru.",
    "",
  ]
}

test "a vehicle on the quay is told just the lanes that would take it" {
  plan = plan_of([
    (middle, car("Long", length: 24.0)),
    (Place.quay, car("Low", length: 4.0)),
    (Place.quay, car("Tall", length: 4.1, height: 3.0)),
  ])

  expect margin(plan)[1..]
    == ["Needs 4.0 m. There's room in any lane.", "Needs 4.1 m. There's room in the port lane."]
}

fn try_moving(take plan: Plan, booking: Booking, lane: Lane) -> MoveRefusal? {
  plan.move(Move { id: booking.id, to: :aboard(lane) }) catch refusal { return refusal }
  none
}

test "a lane's margin foretells what comes of making the move" (load: List<Entry>, lane: Lane) {
  plan = plan_with_joiners(load)
  for booking in plan.bookings.filter(it => it.place != :aboard(lane)) {
    text = beside_lane(plan, lane, booking).text
    match try_moving(plan, booking, lane) {
      none => expect text == "Room here for the visitor."
      some(:misfit(:too_long(_, from, over_by))) => {
        expect text
          == "{over_by} m too short for the visitor from {from.title} to {from.next.title}."
      }
      some(_) => {
        culprit = if booking.vehicle.height > 2.1 { "the visitor" } else { "the flatbed trailer" }
        expect text == "Too low for {culprit}."
      }
    }
  }
}

test "the quay's margin offers a lane just if the move is allowed" (load: List<Entry>, lane: Lane) {
  plan = plan_with_joiners(load)
  for booking in plan.queue(:quay) {
    text = beside_vehicle(plan, booking, none)?.text else panic("all on the quay have a note")
    is_offered = text.contains(lane.name) or text.contains("room in any lane")
    expect is_offered == (try_moving(plan, booking, lane) is none)
  }
}

test "two vehicles in a lane that are alike in every way each get their own note" {
  plan = plan_of([
    (port, car("the visitor", island: :bruna)),
    (port, car("Arn", island: :arnsay)),
    (port, car("Cal", island: :calfholm)),
    (port, car("the visitor", island: :bruna)),
  ])

  expect margin(plan) == [
    "Stays on to Bruna, but ahead of Arn.",
    "Boxed in at Arnsay by the visitor.",
    "Stays on to Calfholm, but ahead of the visitor.",
    "Boxed in at Bruna by Cal.",
  ]
}

test "no lane has room for a vehicle that has been waved aboard" {
  var plan = plan_of([(port, car("the vet"))])
  plan.wave_on(1)
  expect Lane.all.map(lane => beside_lane(plan, lane, plan.find(1)).text) == [
    "Open to the sky.",
    "Too late for the vet, already aboard.",
    "Too late for the vet, already aboard.",
  ]
}

test "on leaving a port, the notes on deck read as if those who have landed were never booked" (
  load: List<Entry>,
  from: Port,
) {
  plan = plan_with_joiners(load)
  var rest = copy plan
  for it in plan.bookings.filter(it => it.vehicle.island.call <= from.call) {
    rest.strike_out(it.id)
  }

  for booking in rest.bookings.filter(it => it.place != :quay) {
    expect beside_vehicle(plan, booking, :leaving(from)) == beside_vehicle(rest, booking, none)
  }
}
