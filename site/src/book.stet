// What is written in the book, and the ways to change it.
import storage
import extra/undo
import widgets/toasts
import ./ramp
import ./rules/boarding
import ./rules/moves
import ./rules/plans { Booking, Move, Plan }
import ./rules/sample
import ./rules/skipper
import ./rules/vehicles { Vehicle }
import ./rules/words

var history = undo.History<Plan>.new()

// Once another tab has written in the book, an Undo here would erase its work.
live saved = storage.slot("plan", sample.awkward_load(), on.outside_change: @history.clear())

pub live plan = @saved.value
pub live can_undo = @history.can_undo()
pub live can_redo = @history.can_redo()

// What the last change did, for screen readers.
pub var news = ""

task fall_back_on_the_sample {
  run while @saved.is_unreadable

  // The lost plan may have had the sample's ids.
  ramp.tick_off(0)
  toasts.show("The saved plan couldn't be read, so this is the sample load.", duration: 0s)
}

// Makes a change as one step that can be undone.
fn write<E>(change: pure fn(edit Plan) fails E) fails E {
  before = @saved.change(it => {
    unchanged = copy it
    change(edit it)
    unchanged
  })

  if @plan == before { return }
  @history.record(before)
  ramp.follow_change(before, @plan)
}

pub fn make_move(move: Move) {
  booking = @plan.find(move.id) else return
  if moves.changes_nothing(@plan, move) { return }

  write(it => it.move(move)) catch refusal {
    toasts.show("Not moved. {words.refusal(booking.vehicle, refusal)}", duration: 7s)
    return
  }

  @news = words.move_made(@plan, booking.vehicle, move)
}

pub fn add(vehicle: Vehicle) {
  write(it => { _ = it.book(vehicle) })
  @news = "Booked {vehicle.name}."
}

pub fn amend(id: Int, vehicle: Vehicle) {
  write(it => it.amend(id, vehicle))
  @news = "Amended {vehicle.name}."
}

pub fn strike_out(booking: Booking) {
  write(it => it.cancel(booking.id)) catch refusal {
    toasts.show("Not struck out. {words.refusal(booking.vehicle, refusal)}", duration: 7s)
    return
  }

  @news = "Struck out {booking.vehicle.name}."
}

pub fn ask_the_skipper() {
  before = copy @plan
  write(it => if skipper.improve(it) is some(better) { it = better })
  toasts.show(skipper.explain(before, @plan), kind: :success, duration: 12s)
}

pub fn send_all_to_the_quay() {
  write(it => for booking in boarding.order(it) { it.move(Move { id: booking.id, to: :quay }) })
  @news = "Everyone is on the quay."
}

pub fn start_again(fresh: Plan) {
  write(it => it.start_again(fresh))
  @news = "Started again."
}

pub fn step_back() {
  var earlier = copy @plan
  if not @history.undo(edit earlier) { return }
  @saved.change(it => it.restore(earlier))
  @news = "Undone."
}

pub fn step_forward() {
  var later = copy @plan
  if not @history.redo(edit later) { return }
  @saved.change(it => it.restore(later))
  @news = "Redone."
}
