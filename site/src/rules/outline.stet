// The plan as an outline: lanes, the vehicles in each, and trailers beneath what tows them.
import extra/viewers/trees { Item }
import ./boat { Place }
import ./plans { Booking, Plan }
import ./vehicles { Trailer }
import ./words

part proofs/outline

pub type Line = heading(Place) | vehicle(Booking) | trailer(Booking, Trailer)

// A trailer's line belongs to the booking of the vehicle that tows it.
pub fn Line.booking(self) -> Booking? {
  match self {
    :heading(_) => none
    :vehicle(found) | :trailer(found, _) => found
  }
}

pub fn heading_id(place: Place) -> Text {
  match place {
    :aboard(lane) => lane.name
    :quay => "quay"
  }
}

pub fn vehicle_id(id: Int) -> Text { "vehicle-{id}" }

fn trailer_id(id: Int) -> Text { "trailer-{id}" }

fn vehicle_item(booking: Booking) -> Item {
  var item = Item {
    id: vehicle_id(booking.id),
    label: words.capitalized(booking.vehicle.name),
    starts_open: true,
  }

  if booking.vehicle.trailer is some(trailer) {
    label = words.capitalized(trailer.kind.title)
    item.children.push(Item { id: trailer_id(booking.id), label })
  }

  item
}

// Whether an item is this vehicle's, with its trailer beneath it and nothing else.
spec fn is_branch_of(item: Item, booking: Booking) -> Bool {
  if item.id != vehicle_id(booking.id) { return false }
  if booking.vehicle.trailer is none { return item.children.is_empty() }
  [towed] = item.children else return false
  towed.id == trailer_id(booking.id) and towed.children.is_empty()
}

fn branches_at(plan: Plan, place: Place) -> List<Item> {
  claim every it in plan.bookings {
    result.count(item => item.id == vehicle_id(it.id)) == if it.place == place { 1 } else { 0 }
  }

  branches = plan.queue(place).map(vehicle_item)
  proof has_each_once(plan, place, branches)
  branches
}

pub fn items(plan: Plan) -> List<Item> {
  // There's a heading for each lane and for the quay.
  claim result.map(heading => heading.id) == ["port", "middle", "starboard", "quay"]

  // Under each are just the vehicles that stand there, in their order.
  claim every index, place in boat.places {
    queue = plan.bookings.filter(it => it.place == place)
    branches = result[index].children
    branches.size == queue.size and every at, it in queue { is_branch_of(branches[at], it) }
  }

  // So every booked vehicle appears exactly once.
  claim every it in plan.bookings {
    result.sum(heading => heading.children.count(item => item.id == vehicle_id(it.id))) == 1
  }

  boat.places.map(place => Item {
    id: heading_id(place),
    label: words.place_title(place),
    children: branches_at(plan, place),
    is_branch: true,
    starts_open: true,
  })
}

// Finds what an item of the outline stands for.
pub fn line(plan: Plan, item_id: Str) -> Line? {
  // Each item is read back as the very heading, vehicle or trailer that it was made for.
  claim every place: Place {
    if item_id == heading_id(place) { result == Line.heading(place) }
  }

  claim every it in plan.bookings {
    if item_id == vehicle_id(it.id) { result == Line.vehicle(it) }
  }

  claim every it in plan.bookings {
    if item_id == trailer_id(it.id) and it.vehicle.trailer is some(trailer) {
      result == Line.trailer(it, trailer)
    }
  }

  for place in boat.places {
    if item_id == heading_id(place) { return :heading(place) }
  }

  for booking in plan.bookings {
    if item_id == vehicle_id(booking.id) { return :vehicle(booking) }
    if item_id == trailer_id(booking.id) { return :trailer(booking, try booking.vehicle.trailer) }
  }

  none
}

pub fn booking_at(plan: Plan, item_id: Str) -> Booking? {
  // To take hold of a trailer is to take hold of its vehicle.
  claim every it in plan.bookings {
    is_its_trailer = item_id == trailer_id(it.id) and it.vehicle.trailer is not none
    if item_id == vehicle_id(it.id) or is_its_trailer { result == it }
  }

  line(plan, item_id)?.booking()
}
