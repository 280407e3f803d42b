// Where the mate is in the book. None of this changes the plan.
import ./book
import ./rules/boat { Island }
import ./rules/outline
import ./rules/scenes { Scene }

// An island's chapter opens on the boat's arrival, and has a switch to see her leave.
pub type Stage = arriving | leaving
pub type Chapter = loading | boarding | island(Island, Stage)

// This says all there is to know of which page is open.
pub var chapter = Chapter.loading

// The deck that the chapter shows, for the drawing and the lengths left.
pub live scene: Scene = match @chapter {
  :loading => :leaving(:kirkhaven)
  :boarding => scenes.at_the_ramp(book.plan)
  :island(island, :leaving) if scenes.port_at(island) is some(from) => :leaving(from)
  :island(island, _) => :arriving(island)
}

pub fn turn_to(wanted: Chapter) { @chapter = wanted }

// The outline's id for the line that the keys are on.
pub var line: Text? = none

pub live chosen = if @line is some(id) { outline.booking_at(book.plan, id) } else { none }

pub fn choose_line(id: Str) { @line = id }

pub fn choose(booking_id: Int) { @line = outline.vehicle_id(booking_id) }
