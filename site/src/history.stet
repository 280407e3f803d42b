// The steps that Undo and Redo can take in this tab. book.stet is what takes them.
import extra/undo
import ./rules/changes { UndoStep }
import ./rules/plans { Booking }

// Undo goes back, and Redo goes forward. The columns are what the mate is told.
pub table Travel | done: Str | refused: Str {
  back           | "Undone." | "Not undone."
  forward        | "Redone." | "Not redone."
}

// Every step here is a real one. They're optional so that `next_step` has something to offer.
var steps = undo.History<UndoStep?>.new()

// The bookings as this tab's latest step left them.
var last_written = List<Booking>()

pub live can_undo = @steps.can_undo()
pub live can_redo = @steps.can_redo()

// A History only gives up a step in exchange for the one that leads back again.
fn exchange(
  edit history: undo.History<UndoStep?>,
  travel: Travel,
  take step: UndoStep?,
) -> UndoStep? {
  match travel {
    :back => history.undo(edit step)
    :forward => history.redo(edit step)
  }

  step
}

// This asks a copy, so that a step that's then refused stays where it is.
pub fn next_step(travel: Travel) -> UndoStep? {
  var trial = copy @steps
  exchange(edit trial, travel, none)
}

// Notes that the next step has been taken, and has left these bookings.
pub fn record_travel(travel: Travel, way_back: UndoStep, bookings: [Booking]) {
  _ = exchange(edit @steps, travel, way_back)
  @last_written = bookings
}

pub fn record_change(way_back: UndoStep, bookings: [Booking]) {
  @steps.record(way_back)
  @last_written = bookings
}

// Once another tab has changed the bookings, an Undo here would erase its work. Its ticks are safe.
pub fn follow_other_tab(bookings: [Booking]) {
  if bookings != @last_written { @steps.clear() }
}
