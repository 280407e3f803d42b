// Where the mate is in the book. None of this changes the plan.
import ./book
import ./rules/outline

// The outline's id for the line that the keys are on.
pub var line: Text? = none

pub live chosen = if @line is some(id) { outline.booking_at(book.plan, id) } else { none }

pub fn choose_line(id: Str) { @line = id }
