// How far the boarding has got.
import ./book
import ./rules/boarding
import ./rules/plans { Booking }

pub live calls = boarding.order(book.plan)
pub live next = boarding.next_call(book.plan)

pub fn is_still_to_board(booking: Booking) -> Bool {
  @calls.has(booking) and not book.plan.is_waved(booking.id)
}
