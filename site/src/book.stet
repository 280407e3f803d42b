// What is written in the book, and the ways to change it.
import widgets/toasts
import ./rules/moves
import ./rules/plans { Move }
import ./rules/sample
import ./rules/words

pub var plan = sample.awkward_load()

// What the last change did, for screen readers.
pub var news = ""

pub fn make_move(move: Move) {
  booking = @plan.find(move.id) else return
  if moves.changes_nothing(@plan, move) { return }

  @plan.move(move) catch refusal {
    toasts.show("Not moved. {words.refusal(booking.vehicle, refusal)}", duration: 7s)
    return
  }

  @news = words.move_made(@plan, booking.vehicle, move)
}
