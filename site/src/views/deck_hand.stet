// Dragging a vehicle about the drawing. Nothing is written in the book until it's let go.
import page
import extra/sortable/dragging
import ../book
import ../bookmark
import ../rules/deck_layout
import ../rules/plans { Booking, Move, MoveRefusal, Plan }
import ./layout
import ./outline_keys

// The vehicle that's held, and where the pointer is in the drawing.
pub data Grip { id: Int, x: Int = -1, y: Int = -1 }

pub var grip: Grip? = none

live drag = dragging.drag<Int>(
  on.lift: lift(value),
  on.follow: follow(),
  on.drop: put_down(),
  on.cancel: @grip = none,
)

live aim: Move? = if @grip is some(it) {
  deck_layout.move_to_point(book.plan, bookmark.scene, it.id, it.x, it.y)
} else {
  none
}

// What would come of letting go now.
pub live preview = if @aim is some(move) and stays_drawn(move) {
  tried(book.plan, move)
} else {
  book.plan
}

pub live refusal: MoveRefusal? = if @aim is some(move) {
  book.plan.refusal_to_move(move)
} else {
  none
}

// A finger would lose its hold on a vehicle that went off to another port's quay.
fn stays_drawn(move: Move) -> Bool {
  book.plan.find(move.id) is some(it) and bookmark.scene.shows(Booking { ..it, place: move.to })
}

fn tried(take plan: Plan, move: Move) -> Plan {
  plan.move(move) catch _ { return plan }
  plan
}

pub fn press(id: Int, event: PointerEvent) { @drag.begin(id, event.handle) }

fn lift(id: Int) {
  @grip = Grip { id }
  follow()
}

fn follow() {
  id = @grip?.id else return
  frame = page.rect("#deck") else return
  scale = F64(deck_layout.width) / frame.width
  x = ((@drag.pointer.x - frame.x) * scale).round().to_int() else return
  y = ((@drag.pointer.y - frame.y) * scale).round().to_int() else return
  @grip = Grip { id, x, y }
}

fn put_down() {
  // The page may have scrolled since the pointer last moved.
  follow()
  if @aim is some(move) { book.make_move(move) }
  if @grip is some(held) { show_in_outline(held.id) }
  @grip = none
}

task call_off_on_escape {
  run while @grip is not none

  await Window.wait_for_key("Escape")
  @drag.stop()
  @grip = none
}

// Choosing a line scrolls to it, so that's only done while the two pages are side by side.
pub fn show_in_outline(id: Int) {
  if layout.is_narrow() { return }
  bookmark.choose(id)
  outline_keys.take_focus()
}
