import ./helpers { Entry, car, middle, plan_of, plan_with_joiners, port, starboard, towing }

fn deck() -> Plan {
  plan_of([(port, towing(car("Ann"))), (port, car("Bo")), (middle, towing(car("Cy")))])
}

fn dropped(id: Str, parent: Text?, before: Text?) -> Move? {
  for_drop(deck(), nesting.Move { id, parent, before })
}

test "a vehicle or its trailer that's dropped in a lane moves the pair there" {
  id = each("vehicle-3", "trailer-3")
  expect dropped(id, "port", "vehicle-2") == Move { id: 3, to: port, ahead_of: 2 }
  expect dropped(id, "starboard", none) == Move { id: 3, to: starboard }
}

test "a vehicle that's dropped between another and its trailer goes behind both" {
  expect dropped("vehicle-3", "vehicle-1", "trailer-1") == Move { id: 3, to: port, ahead_of: 2 }
}

test "a vehicle that's dropped between lanes joins the nearest end of one" {
  expect dropped("vehicle-3", none, "port") == Move { id: 3, to: port, ahead_of: 1 }
  expect dropped("vehicle-3", none, "middle") == Move { id: 3, to: port }
  expect dropped("vehicle-3", none, none) == Move { id: 3, to: :quay }
}

test "a lane can't be moved" { expect dropped("middle", none, "port") is none }

test "a move to where a vehicle already stands changes nothing" {
  expect changes_nothing(deck(), Move { id: 1, to: port, ahead_of: each(1, 2) })
  expect changes_nothing(deck(), Move { id: 2, to: port })
  expect not changes_nothing(deck(), Move { id: 1, to: port })
  expect not changes_nothing(deck(), Move { id: 2, to: middle })
}

test "a step off either end of the outline goes nowhere" {
  plan = plan_of([(port, car("First")), (Place.quay, car("Last"))])
  (at, direction) = each(
    (0, Direction.forward),
    (0, Direction.across(-1)),
    (1, Direction.aft),
    (1, Direction.across(1)),
  )
  expect changes_nothing(plan, for_direction(plan, plan.bookings[at], direction))
}

// The model of an outline is a list of ids under each of these headings.
const headings = [port, middle, starboard, Place.quay]

fn ids_by_heading(plan: Plan) -> List<List<Int>> {
  headings.map(place => plan.queue(place).map(it => it.id))
}

// Gives the heading and the position that a step leads to, or none if it leads nowhere.
fn destination(lists: [List<Int>], from: Int, at: Int, direction: Direction) -> (Int, Int)? {
  to = match direction {
    :forward if at > 0 => return (from, at - 1)
    :forward => from - 1
    :aft if at + 1 < lists[from].size => return (from, at + 1)
    :aft => from + 1
    :across(offset) => from + offset
    :send(place) => try headings.find(place)
  }

  list = try lists.get(to)
  if to == from { none } else if direction == :aft { (to, 0) } else { (to, list.size) }
}

// Expects a move to do what taking an id from one plain list and putting it in another would, if
// the plan has room for it there. In a lane, a stable sort by port finds the nearest position.
fn expect_to_land(before: Plan, move: Move, from: (Int, Int), to: (Int, Int)) {
  expect move.to == headings[to.0]
  expect changes_nothing(before, move) == (from == to)
  if from == to { return }

  var plan = copy before, model = ids_by_heading(before)
  plan.move(move) catch _ { return }
  id = model[from.0].remove(from.1)
  model[to.0].insert(to.1, id)
  if move.to != :quay {
    model[to.0].sort_by(it => before.find(it)?.vehicle.boards_at.call else panic("it's booked"))
  }

  expect ids_by_heading(plan) == model
  expect is_held_in_order(before, move) == (model == ids_by_heading(before))
}

type Load = List<Entry> where it.size <= 10

test "each key moves each vehicle as it would in plain lists" (load: Load) {
  plan = plan_with_joiners(load)
  arrows: List<Direction> = [:forward, :aft, :across(-1), :across(1)]
  for direction in arrows + headings.map(place => Direction.send(place)) {
    for from, place in headings {
      for at, booking in plan.queue(place) {
        to = destination(ids_by_heading(plan), from, at, direction) else (from, at)
        expect_to_land(plan, for_direction(plan, booking, direction), (from, at), to)
      }
    }
  }
}

test "a vehicle lands in whichever gap it's dropped in" (load: Load, source: Place, target: Place) {
  plan = plan_with_joiners(load)
  from = headings.find(source) else panic("every place has a heading")
  to = headings.find(target) else panic("every place has a heading")
  queue = plan.queue(target)
  for at, booking in plan.queue(source) {
    for gap in 0..=queue.size {
      drop = nesting.Move {
        id: outline.vehicle_id(booking.id),
        parent: outline.heading_id(target),
        before: queue.get(gap).map(it => outline.vehicle_id(it.id)),
      }

      move = for_drop(plan, drop) else panic("a vehicle can be dropped under any heading")
      expect_to_land(plan, move, (from, at), (to, queue[..gap].count(it => it != booking)))
    }
  }
}
