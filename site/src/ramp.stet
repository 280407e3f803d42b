// How far the boarding has got. It's saved, since a phone in a pocket may reload the page.
import storage
import ./book
import ./rules/boarding { Tick }
import ./rules/plans { Booking, Plan }

live ticks = storage.slot("ticks", List<Tick>())

pub live calls = boarding.order(book.plan)
pub live waved = boarding.count_waved(@calls, @ticks.value)

pub fn is_still_to_board(booking: Booking) -> Bool { @calls[@waved..].has(booking) }

// Ticks off the first `count` calls, and no others.
pub fn tick_off(count: Int) {
  if 0 <= count <= @calls.size { @ticks.set(@calls[..count].map(boarding.tick_for)) }
}

pub fn follow_change(before: Plan, after: Plan) {
  @ticks.change(it => it = boarding.ticks_kept(it, before, after))
}
