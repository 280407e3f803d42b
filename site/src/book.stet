// What is written in the book, and the ways to change it.
import storage
import widgets/toasts
import ./history { Travel }
import ./news
import ./rules/changes { Change, Outcome }
import ./rules/moves
import ./rules/old_ticks { OldTick }
import ./rules/plans {
  AmendRefusal, Booking, Move, MoveRefusal, Plan, StrikeOutRefusal, SwapRefusal,
}
import ./rules/sample
import ./rules/skipper/notice
import ./rules/vehicles { Vehicle }
import ./rules/words

live saved = storage.slot("plan", sample.awkward_load(), on.outside_change: follow_other_tab())

pub live plan = @saved.value
pub live is_unreadable = @saved.is_unreadable
pub live is_unsaved = @saved.has_failed

task fall_back_on_the_sample {
  run while @is_unreadable

  toasts.show("The saved plan couldn't be read, so this is the sample load.", duration: 0s)
}

fn follow_other_tab() { history.follow_other_tab(@plan.bookings) }

fn save(change: Change) -> Outcome { @saved.change(it => changes.make(edit it, change)) }

// Makes a change as one step that can be undone.
fn write(change: Change) -> ignorable Outcome {
  outcome = save(change)
  if @plan != outcome.undo.plan { history.record_change(outcome.undo, @plan.bookings) }
  outcome
}

// Writes a change to one vehicle, or returns the words in which it's refused.
fn try_to_write(change: Change, vehicle: Vehicle) -> Text? {
  write(change) catch refusal {
    return match refusal {
      MoveRefusal(why) => "Not moved. {words.move_refusal(vehicle, why)}"
      SwapRefusal(why) => "Not swapped. {words.swap_refusal(vehicle, why)}"
      AmendRefusal(why) => "Not saved. {words.amend_refusal(vehicle, why)}"
      StrikeOutRefusal(why) => "Not struck out. {words.already_aboard([why.waved])}"
    }
  }

  none
}

fn show_refusal(text: Str) { toasts.show(text, duration: 7s) }

// These aren't steps for Undo, which would take back a tick.
pub fn wave_on(booking: Booking) { _ = save(:wave_on(booking.id)) }

pub fn back_one() { _ = save(:back_one) }

pub fn adopt_old_ticks(ticks: List<OldTick>) { _ = save(:adopt_old_ticks(ticks)) }

pub fn make_move(move: Move) {
  booking = @plan.find(move.id) else return
  if moves.changes_nothing(@plan, move) { return }
  if moves.is_held_in_order(@plan, move) {
    return show_refusal("Not moved. {words.held_in_order(booking.vehicle)}")
  }

  if try_to_write(:move(move), booking.vehicle) is some(refusal) { return show_refusal(refusal) }

  news.announce(words.moved(@plan, booking, move.to))
}

pub fn swap(first: Booking, second: Booking) {
  if try_to_write(:swap(first.id, second.id), first.vehicle) is some(refusal) {
    return show_refusal(refusal)
  }

  news.announce(words.swapped(@plan, first, second))
}

pub fn add(vehicle: Vehicle) {
  write(:book(vehicle))
  news.announce("Booked {vehicle.name}.")
}

// The slip shows a refusal itself, so this returns its words.
pub fn amend(id: Int, vehicle: Vehicle) -> Text? {
  if try_to_write(:amend(id, vehicle), vehicle) is some(refusal) { return refusal }
  news.announce("Amended {vehicle.name}.")
  none
}

pub fn strike_out(booking: Booking) {
  if try_to_write(:strike_out(booking.id), booking.vehicle) is some(refusal) {
    return show_refusal(refusal)
  }

  news.announce("Struck out {booking.vehicle.name}.")
}

pub fn ask_the_skipper() {
  before = copy @plan
  stopped_short = write(:ask_the_skipper).skipper_stopped_short
  toasts.show(
    notice.explain(before, @plan, stopped_short: stopped_short),
    kind: :success,
    duration: 12s,
  )
}

pub fn rub_out_ticks() {
  write(:erase(:ticks))
  news.announce("Rubbed out the ticks.")
}

pub fn send_all_to_the_quay() {
  write(:erase(:deck))
  news.announce("Everyone is on the quay.")
}

pub fn start_again(fresh: Plan) {
  write(:erase(:bookings(fresh)))
  news.announce("Started again.")
}

fn retrace(travel: Travel) {
  step = history.next_step(travel) else return
  way_back = @saved.change(it => changes.retrace(edit it, step)) catch refusal {
    return show_refusal("{travel.refused} {words.undo_refusal(refusal)}")
  }

  history.record_travel(travel, way_back, @plan.bookings)
  news.announce(travel.done)
}

pub fn step_back() { retrace(:back) }

pub fn step_forward() { retrace(:forward) }
