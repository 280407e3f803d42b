// The slip on which a booking is made or amended.
import browser
import widgets/dialog
import ../book
import ../bookmark
import ../rules/boat { Island, Port }
import ../rules/drafts { Draft, Measures }
import ../rules/figures { Figure }
import ../rules/plans { Booking }
import ../rules/vehicles { Kind, TrailerKind, Vehicle }
import ../rules/words { capitalized }
import ./outline_keys

var is_open = false
var amending: Booking? = none
var draft = Draft {}
var problem = ""

// Each try at saving gets a new alert, so that screen readers give the same problem again.
var tries = 0

// With no booking, it opens a blank slip.
pub fn open(booking: Booking?) {
  @is_open = true
  @amending = booking
  @draft = if booking is some(it) { Draft.from(it.vehicle) } else { Draft {} }
  @problem = ""
}

action go_to_newest_booking() {
  restart if running

  // The dialog moves the focus as it closes, so this has to come afterward.
  await next_draw()
  if book.plan.bookings.last() is some(newest) { bookmark.choose(newest.id) }
  outline_keys.take_focus()
}

fn save() {
  @tries += 1
  if @draft.has_a_wrong_size() {
    @problem = "Not saved. A size has to be in meters to one decimal place, from 0.1 to 99.9."
    Window.focus_match(".slip [aria-invalid=true]", 0)
    Window.scroll_into_view("problem")
    return
  }

  if not @draft.goes_onward() {
    @problem =
      "Not saved. It boards at {@draft.boards_at.title}, so it has to be bound for a later island."
    return
  }

  vehicle = @draft.vehicle() else {
    @problem = "A booking needs a name, and every length and height."
    return
  }

  if @amending is some(booking) { return amend(booking, vehicle) }

  book.add(vehicle)
  @is_open = false
  go_to_newest_booking()
}

fn amend(booking: Booking, vehicle: Vehicle) {
  if book.plan.find(booking.id)?.vehicle != booking.vehicle {
    @problem = "Not saved. This booking has been changed or struck out in another tab."
    return
  }

  if book.amend(booking.id, vehicle) is some(refusal) {
    @problem = "{refusal} Move it to the quay first."
    if book.plan.is_waved(booking.id) {
      @problem += " It can go once “Back one” has taken its tick."
    }

    return
  }

  @is_open = false
}

pub view BookingSlip() {
  if not @is_open { return }

  title = if @amending is none { "Book a vehicle" } else { "Amend the booking" }

  // This kind of dialog stays open when a click misses it.
  <dialog.AlertDialog
    class="slip"
    role="dialog"
    aria-label="Booking slip"
    on.close={@is_open = false}
  >
    <form on.submit={save()} on.input={@problem = ""}>
      <h2>{title}</h2>
      <Fields/>
      if @problem != "" {
        <p key={@tries} id="problem" class="trouble" role="alert">{@problem}</p>
      }
      <footer>
        <button type="button" on.click={@is_open = false}>"Cancel"</button>
        <button class="primary">
          if @amending is none { "Add to the quay" } else { "Save" }
        </button>
      </footer>
    </form>
  </dialog.AlertDialog>
}

view Fields() {
  <div class="fields">
    <label class="who">
      "Who"
      <input autofocus autocomplete="off" placeholder="the coal truck" value={edit @draft.name}/>
    </label>
    <label>
      "Boards at"
      <select value={edit @draft.boards_at}>
        for port in Port.all { <option value={port.name}>{port.title}</option> }
      </select>
    </label>
    <label>
      "Bound for"
      <select value={edit @draft.island}>
        for island in Island.all { <option value={island.name}>{island.title}</option> }
      </select>
    </label>
    <label>
      "Vehicle"
      <select value={@draft.kind} on.change={@draft.set_kind(value)}>
        for kind in Kind.all {
          <option value={kind.name}>{capitalized(kind.name)}</option>
        }
      </select>
    </label>
    <SizeFields length="Length (m)" height="Height (m)" size={edit @draft.size}/>
    <label>
      "Towing"
      <select value={@draft.trailer_kind} on.change={@draft.set_trailer_kind(value)}>
        <option value="">"Nothing"</option>
        for kind in TrailerKind.all {
          <option value={kind.name}>{capitalized(kind.title)}</option>
        }
      </select>
    </label>
    if @draft.trailer_kind is not none {
      <SizeFields length="Its length (m)" height="Its height (m)" size={edit @draft.trailer_size}/>
    }
  </div>
  <p class="remark">"Round up to a tenth of a meter, and count the load and the drawbar."</p>
}

view SizeFields(length: Str, height: Str, edit size: Measures) {
  <SizeField label={length} figure={edit @size.length}/>
  <SizeField label={height} figure={edit @size.height}/>
}

// A field that's tied to a number would refuse "4.50", so this one takes text.
view SizeField(label: Str, edit figure: Figure) {
  <label>
    {label} <input
      inputmode="decimal"
      aria-invalid={@figure.is_wrong()}
      value={@figure.text}
      on.input={@figure = figures.typed(value, has_decimal_comma())}
    />
  </label>
}

// This goes by the reader's language, where `locale` would go by the page's.
fn has_decimal_comma() -> Bool {
  numbers = NumberFormat(navigator.language) catch _ { return false }
  numbers.format(0.5).contains(",")
}
