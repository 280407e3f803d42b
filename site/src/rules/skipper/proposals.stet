// What either of the skipper's searches comes up with, and how it's carried out. She only proposes:
// every move still goes through the plan's rules.
import ../boat
import ../plans { Booking, Move, Plan, keeps_waved }

// `placed` has those who are still to board, each with the lane that she would give it.
pub data Proposal { placed: List<Booking>, stopped_short: Bool = false }

spec fn has_every_vehicle_of(plan: Plan, other: Plan) -> Bool {
  every booking in other.bookings {
    any it in plan.bookings { it.id == booking.id and it.vehicle == booking.vehicle }
  }
}

// Returns the plan with her proposal carried out, or none if that would change nothing.
pub fn carry_out(plan: Plan, proposal: Proposal) -> Plan? {
  proved require every it in proposal.placed { it.place != :quay }

  // She never loses, adds or alters a vehicle.
  claim if result is some(after) {
    has_every_vehicle_of(after, plan) and has_every_vehicle_of(plan, after)
  }

  // She puts nobody off, and her plan can take this one's place with no id being used twice.
  claim if result is some(after) {
    every it in after.bookings { it.place != :quay or plan.bookings.has(it) }
  }

  claim if result is some(after) { after.next_id >= plan.next_id }
  claim if result is some(after) { keeps_waved(plan, after) }

  // Each move finds its own port's part of the lane.
  placed = proposal.placed.sorted_by(it => it.vehicle.island.call)
  unload = placed.map(it => Move { id: it.id, to: :quay })
  reload = placed.map(it => Move { id: it.id, to: it.place })

  var better = plan
  for at, move in unload + reload {
    // Anyone that she has taken off is still to be put back.
    invariant every it in better.bookings {
      is_due_back = any later in 0..placed.size {
        placed.size + later >= at and placed[later].id == it.id
      }

      it.place != :quay or plan.bookings.has(it) or is_due_back
    }

    better.move(move) catch _ { panic("her lanes were measured") }
  }

  if boat.places.all(place => better.queue(place) == plan.queue(place)) { none } else { better }
}
