// The ways to begin a new morning. Each can be undone.
import icons { Icon }
import widgets/dialog
import widgets/menus { Menu, MenuItem }
import ../book
import ../ramp
import ../rules/plans { Plan }
import ../rules/sample

fn clear_the_deck() {
  book.send_all_to_the_quay()
  ramp.tick_off(0)
}

// Undo doesn't outlast a reload, so this asks before it throws any bookings away.
action replace_bookings(fresh: Plan) {
  skip if running

  count = book.plan.bookings.size
  question = "Rub out the {count.with_noun("booking", "bookings")} in the book?"
  if count == 0 or await dialog.confirm(question, accept: "Rub out", is_destructive: true) {
    book.start_again(fresh)
    ramp.tick_off(0)
  }
}

pub view StartAgain() {
  <Menu class="ghost icon" aria-label="Start again" data-tip="Start again">
    view label() { <Icon name={icons.eraser}/> }
    <MenuItem disabled={ramp.calls.is_empty()} on.click={clear_the_deck()}>
      "Send everyone to the quay"
    </MenuItem>
    <MenuItem on.click={replace_bookings(Plan())}>"Start a blank page"</MenuItem>
    <MenuItem on.click={replace_bookings(sample.awkward_load())}>
      "Bring back the sample load"
    </MenuItem>
  </Menu>
  <dialog.ConfirmDialog/>
}
