// Where the mate is in the book. None of this changes the plan.
import ./book
import ./rules/boat { Island }
import ./rules/outline
import ./rules/plans { Booking, Plan }
import ./rules/scenes { Scene }
import ./rules/unloading

pub type Chapter = loading | boarding | port(Island)

pub var chapter = Chapter.loading

// An island's page opens on the boat's arrival, and has a switch to see her leave.
pub var is_leaving = false

pub live scene: Scene = match @chapter {
  :loading => :leaving(:kirkhaven)
  :boarding => scenes.at_the_ramp(book.plan)
  :port(island) if @is_leaving and scenes.port_at(island) is some(from) => :leaving(from)
  :port(island) => :arriving(island)
}

// Only an island's page looks back on who has gone ashore.
pub live island_scene: Scene? = if @chapter is :port(_) { @scene } else { none }

// The outline's id for the line that the keys are on.
pub var line: Text? = none

pub live chosen = if @line is some(id) { outline.booking_at(book.plan, id) } else { none }

pub fn choose_line(id: Str) { @line = id }

pub fn choose(booking_id: Int) { @line = outline.vehicle_id(booking_id) }

pub fn turn_to(wanted: Chapter) {
  @chapter = wanted
  @is_leaving = false
}

pub fn switch_to(is_leaving: Bool) { @is_leaving = is_leaving }

pub fn is_ashore(booking: Booking) -> Bool {
  @island_scene is some(at) and unloading.is_ashore(booking, at)
}

// At an island, only those who want to get off there count as stuck.
pub fn is_stuck(plan: Plan, booking: Booking) -> Bool {
  if @chapter is :port(island) and island != booking.vehicle.island { return false }
  unloading.standing_of(plan, booking)?.is_boxed_in() else false
}
