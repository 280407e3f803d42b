// The ways to begin a new morning. Each can be undone.
import icons { Icon }
import widgets/dialog
import widgets/menus { Menu, MenuItem }
import ../book
import ../ramp
import ../rules/plans { Plan }
import ../rules/sample

// Undo doesn't outlast a reload, so this asks before it throws any bookings away.
action replace_bookings(fresh: Plan) {
  skip if running

  count = book.plan.bookings.size
  question = "Rub out the {count.with_noun("booking", "bookings")} in the book?"
  if count == 0 or await dialog.confirm(question, accept: "Rub out", is_destructive: true) {
    book.start_again(fresh)
  }
}

pub view StartAgain() {
  <Menu class="ghost icon" aria-label="Start again" data-tip="Start again">
    view label() { <Icon name={icons.eraser}/> }
    <MenuItem disabled={ramp.calls.is_empty()} on.click={book.send_all_to_the_quay()}>
      "Send everyone to the quay"
    </MenuItem>
    <MenuItem on.click={replace_bookings(Plan())}>"Start a blank page"</MenuItem>
    <MenuItem on.click={replace_bookings(sample.awkward_load())}>
      "Bring back the sample load"
    </MenuItem>
    <MenuItem disabled={book.plan.ticks.is_empty()} on.click={book.rub_out_ticks()}>
      "Rub out the ticks"
    </MenuItem>
  </Menu>
  <dialog.ConfirmDialog/>
}
