// The plan as an outline: lanes, the vehicles in each, and trailers beneath what tows them.
import extra/viewers/trees { Item }
import ./boat { Place }
import ./plans { Booking, Plan }
import ./vehicles { Trailer }
import ./words

pub type Line = heading(Place) | vehicle(Booking) | trailer(Booking, Trailer)

// A trailer's line belongs to the booking of the vehicle that tows it.
pub fn Line.booking(self) -> Booking? {
  match self {
    :heading(_) => none
    :vehicle(found) | :trailer(found, _) => found
  }
}

pub fn heading_id(place: Place) -> Text {
  match place {
    :aboard(lane) => lane.name
    :quay => "quay"
  }
}

pub fn vehicle_id(id: Int) -> Text { "vehicle-{id}" }

fn trailer_id(id: Int) -> Text { "trailer-{id}" }

fn vehicle_item(booking: Booking) -> Item {
  var item = Item {
    id: vehicle_id(booking.id),
    label: words.capitalized(booking.vehicle.name),
    starts_open: true,
  }

  if booking.vehicle.trailer is some(trailer) {
    label = words.capitalized(trailer.kind.title)
    item.children.push(Item { id: trailer_id(booking.id), label })
  }

  item
}

pub fn items(plan: Plan) -> List<Item> {
  boat.places.map(place => Item {
    id: heading_id(place),
    label: words.place_title(place),
    children: plan.queue(place).map(vehicle_item),
    is_branch: true,
    starts_open: true,
  })
}

// Finds what an item of the outline stands for.
pub fn line(plan: Plan, item_id: Str) -> Line? {
  for place in boat.places {
    if item_id == heading_id(place) { return :heading(place) }
  }

  for booking in plan.bookings {
    if item_id == vehicle_id(booking.id) { return :vehicle(booking) }
    if item_id == trailer_id(booking.id) { return :trailer(booking, try booking.vehicle.trailer) }
  }

  none
}

pub fn booking_at(plan: Plan, item_id: Str) -> Booking? { line(plan, item_id)?.booking() }
