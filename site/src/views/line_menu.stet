// All that can be done to one vehicle, for those who would rather not drag or learn the keys.
import icons { Icon }
import widgets/menus { ContextMenu, MenuItem, Submenu }
import ../book
import ../bookmark
import ../rules/boat
import ../rules/moves { Direction }
import ../rules/plans { Booking, Move }
import ../rules/words
import ./booking_slip
import ./outline_keys

var open_for: Int? = none

task close_when_the_booking_goes {
  run while @open_for is some(id) and book.plan.find(id) is none

  @open_for = none
}

pub view MenuButton(booking: Booking) {
  <button
    id="options-{booking.id}"
    class="ghost icon small"
    aria-label="Options for {booking.vehicle.name}"
    aria-haspopup="menu"
    aria-expanded={@open_for == booking.id}
    on.click={open(booking.id)}
  >
    <Icon name={icons.ellipsis_vertical}/>
  </button>
}

fn open(id: Int) {
  bookmark.choose(id)
  @open_for = id
}

// These give the focus to the outline, since the menu's button doesn't outlast them.
fn make_move(move: Move) {
  book.make_move(move)
  outline_keys.take_focus()
}

fn swap(booking: Booking, other: Booking) {
  book.swap(booking, other)
  outline_keys.take_focus()
}

fn strike_out(booking: Booking) {
  book.strike_out(booking)
  outline_keys.take_focus()
}

// The lines share one menu, which is drawn outside the tree so that the two don't vie for the
// focus.
pub view LineMenu() {
  booking = book.plan.find(@open_for else return) else return

  <ContextMenu
    anchor={:element("#options-{booking.id}")}
    popup_label="Options"
    on.close={@open_for = none}
  >
    <MoveItem booking={booking} direction={:forward} label="Move up"/>
    <MoveItem booking={booking} direction={:aft} label="Move down"/>
    <hr/>
    for i, place in boat.places key i {
      if place == booking.place { continue }
      <MoveItem
        booking={booking}
        direction={:send(place)}
        label="Send to {words.place_name(place)}"
      />
    }
    <SwapItem booking={booking}/>
    <hr/>
    <MenuItem on.click={booking_slip.open(booking)}>"Amend…"</MenuItem>
    <MenuItem on.click={strike_out(booking)}>"Strike out"</MenuItem>
  </ContextMenu>
}

view MoveItem(booking: Booking, direction: Direction, label: Str) {
  move = moves.for_direction(book.plan, booking, direction)

  <MenuItem disabled={moves.changes_nothing(book.plan, move)} on.click={make_move(move)}>
    {label}
  </MenuItem>
}

view SwapItem(booking: Booking) {
  others = boat.places.flat_map(place => book.plan.queue(place)).filter(it => it.id != booking.id)

  <Submenu popup_label="Swap {booking.vehicle.name} with" disabled={others.is_empty()}>
    view label() { "Swap with…" }
    for other in others {
      <MenuItem on.click={swap(booking, other)}>
        <span class="name">{words.capitalized(other.vehicle.name)}</span>
        " "
        <span class="place remark">{words.place_title(other.place)}</span>
      </MenuItem>
    }
  </Submenu>
}
