// The buttons above the outline.
import icons { Icon }
import ../book
import ../history
import ./booking_slip
import ./start_again { StartAgain }

pub view Toolbar() {
  <div class="tools">
    <button
      class="ghost icon"
      aria-label="Undo"
      data-tip="Undo"
      disabled={not history.can_undo}
      on.click={book.step_back()}
    >
      <Icon name={icons.undo_2}/>
    </button>
    <button
      class="ghost icon"
      aria-label="Redo"
      data-tip="Redo"
      disabled={not history.can_redo}
      on.click={book.step_forward()}
    >
      <Icon name={icons.redo_2}/>
    </button>
    <StartAgain/>
    <button on.click={booking_slip.open(none)}><Icon name={icons.plus}/>"Book a vehicle"</button>
  </div>
}
