// How the book words things.
import unicode
import ./boat { Meters, Place, Port }
import ./plans {
  AmendRefusal, Booking, Hindrance, Misfit, MoveRefusal, Plan, SwapRefusal, UndoRefusal,
}
import ./vehicles { Vehicle }

pub fn capitalized(text: Str) -> Text {
  for first in text.chars { return "{unicode.title_char(first)}{text["{first}".size..]}" }
  ""
}

pub fn meters(length: Meters) -> Text { "{length} m" }

// Joins words as in "port, middle or starboard".
pub fn listed(items: [Text], conjunction: Str) -> Text {
  if items.size <= 1 { return items.join("") }
  last = items.size - 1
  "{items[..last].join(", ")} {conjunction} {items[last]}"
}

pub fn names(bookings: [Booking]) -> Text {
  listed(bookings.map(it => Text(it.vehicle.name)), "and")
}

// Names the first few, and counts the rest.
pub fn some_names(bookings: [Booking], most: Size) -> Text {
  if bookings.size <= most { return names(bookings) }
  listed(bookings[..most].map(it => Text(it.vehicle.name)) + ["{bookings.size - most} more"], "and")
}

pub fn place_title(place: Place) -> Text {
  match place {
    :aboard(lane) => lane.title
    :quay => "On the quay"
  }
}

pub fn place_name(place: Place) -> Text {
  match place {
    :aboard(lane) => "the {lane.name} lane"
    :quay => "the quay"
  }
}

pub fn crossing(from: Port) -> Text { "from {from.title} to {from.next.title}" }

pub fn tallest_part(vehicle: Vehicle) -> Text {
  if vehicle.trailer is some(trailer) and trailer.height > vehicle.height {
    return "the {trailer.kind.title}"
  }

  vehicle.name
}

pub const struck_out = "That booking has been struck out."

pub fn already_aboard(waved: [Booking]) -> Text {
  ticks = if waved.size == 1 { "tick" } else { "ticks" }
  "You've waved {names(waved)} aboard. Take the {ticks} back with “Back one” first."
}

fn sailed_without(vehicle: Vehicle) -> Text {
  "The boat has left {vehicle.boards_at.title} without {vehicle.name}. "
    + "Take the later ports' ticks back with “Back one” first."
}

pub fn held_in_order(vehicle: Vehicle) -> Text {
  "{capitalized(vehicle.name)} boards at {vehicle.boards_at.title}, "
    + "and a lane is in order of boarding port."
}

fn wont_fit(vehicle: Vehicle, misfit: Misfit) -> Text {
  match misfit {
    :too_long(lane, from, over_by) => {
      towed = if vehicle.trailer is some(trailer) { ", with the {trailer.kind.title}," } else { "" }
      excess = "{meters(over_by)} {crossing(from)}"
      "{capitalized(vehicle.name)}{towed} would overfill the {lane.name} lane by {excess}."
    }
    :too_tall(lane) => {
      headroom = meters(lane.headroom else panic("nothing is too tall for an open lane"))
      height = meters(vehicle.full_height())
      "The side deck clears {headroom}, too low for {tallest_part(vehicle)} at {height}."
    }
  }
}

pub fn move_refusal(vehicle: Vehicle, reason: MoveRefusal) -> Text {
  match reason {
    :not_booked => struck_out
    :boat_has_left(_) => sailed_without(vehicle)
    :waved(booking) => already_aboard([booking])
    :misfit(misfit) => wont_fit(vehicle, misfit)
  }
}

fn hindered(vehicle: Vehicle, hindrance: Hindrance) -> Text {
  match hindrance {
    :boat_has_left(_) => sailed_without(vehicle)
    :misfit(misfit) => wont_fit(vehicle, misfit)
    :out_of_order => held_in_order(vehicle)
  }
}

pub fn swap_refusal(first: Vehicle, reason: SwapRefusal) -> Text {
  match reason {
    :not_booked => struck_out
    :waved(booking) => already_aboard([booking])
    :first(hindrance) => hindered(first, hindrance)
    :second(second, hindrance) => hindered(second.vehicle, hindrance)
  }
}

pub fn amend_refusal(vehicle: Vehicle, reason: AmendRefusal) -> Text {
  match reason {
    :not_booked => struck_out
    :has_a_lane => "Where a vehicle boards can't be changed while it has a lane."
    :misfit(misfit) => wont_fit(vehicle, misfit)
  }
}

pub fn undo_refusal(reason: UndoRefusal) -> Text {
  match reason {
    :waved(waved) => already_aboard(waved)
    :boat_has_left(booking) => sailed_without(booking.vehicle)
    :tick_taken_back => "“Back one” has changed the ticks since Undo brought them back."
  }
}

// This says where the vehicle now is, which may not be the position that was asked for.
pub fn moved(plan: Plan, booking: Booking, to: Place) -> Text {
  queue = plan.queue(to)
  follower = if queue.find_where(it => it.id == booking.id) is some(at) {
    queue.get(at + 1)
  } else {
    none
  }

  position = if follower is some(it) { "ahead of {it.vehicle.name}" } else { "last in line" }
  "{capitalized(booking.vehicle.name)} moved to {place_name(to)}, {position}."
}

// It goes on to say where the first now is.
pub fn swapped(plan: Plan, first: Booking, second: Booking) -> Text {
  "Swapped {first.vehicle.name} with {second.vehicle.name}. " + moved(plan, first, second.place)
}

// As much of a name as fits on a vehicle's roof, which is its first and last words.
pub fn roof_label(name: Str) -> List<Text> {
  var parts = name.split(' ').list().filter(it => it != "").map(it => unicode.truncate(it, 12))
  if parts.size > 1 and parts[0].lower_ascii() == "the" { _ = parts.remove(0) }
  if parts.size > 2 { parts.remove_range(1, parts.size - 1) }
  parts
}

expect roof_label("the big red bus") == ["big", "bus"]
expect capitalized("the nurse") == "The nurse"
expect capitalized("éamon") == "Éamon"
expect meters(24.0) == "24.0 m"
