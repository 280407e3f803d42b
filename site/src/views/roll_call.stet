// The order in which to wave people aboard, ticked off as they go.
import widgets/toasts
import ../book
import ../bookmark
import ../ramp
import ../rules/boarding
import ../rules/boat { Lane }
import ../rules/words
import ../voice

// A reading is out of date once the order changes, and has no Stop button once the page is turned.
task stop_reading {
  restart on book.plan.bookings, bookmark.chapter

  voice.hush()
}

action copy_order() {
  skip if running

  if await Clipboard.write(boarding.script(book.plan)) {
    toasts.show("The order has been copied.", kind: :success)
  } else {
    toasts.show("This browser wouldn't copy it.")
  }
}

pub view RollCall() {
  waiting = book.plan.queue(:quay)

  if ramp.calls.is_empty() {
    <p class="remark">"Nobody has a place on deck yet."</p>
  } else {
    <Waving/>
    <div class="roll">
      for lane in Lane.all { <LaneCalls lane={lane}/> }
    </div>
  }
  if not waiting.is_empty() {
    <p class="trouble">"Staying on the quay: {words.names(waiting)}."</p>
  }
  if not ramp.calls.is_empty() { <Sharing/> }
}

view Waving() {
  <div class="waving">
    <p class="next" role="status">
      if ramp.next is some(booking) {
        <b>{words.capitalized(booking.vehicle.name)}</b>
        " next, to {words.place_name(booking.place)}."
      } else {
        <b>"That's the last one."</b>
        " Raise the ramp."
      }
    </p>
    <button
      class="primary"
      disabled={ramp.next is none}
      on.click={if ramp.next is some(booking) { book.wave_on(booking) }}
    >
      "Wave on"
    </button>
    <button class="ghost" disabled={book.plan.ticks.is_empty()} on.click={book.back_one()}>
      "Back one"
    </button>
  </div>
}

view LaneCalls(lane: Lane) {
  first = ramp.calls.find_where(it => it.place == :aboard(lane)) else return

  <h3>{lane.title}</h3>
  <ol start={first + 1}>
    for booking in ramp.calls {
      if booking.place != :aboard(lane) { continue }
      <li class.waved={book.plan.is_waved(booking.id)} class.up-next={booking == ramp.next}>
        {boarding.call(booking.vehicle)}
      </li>
    }
  </ol>
}

view Sharing() {
  <div class="sharing">
    <button
      class="small"
      on.click={
        if voice.is_speaking { voice.hush() } else { voice.read_out(boarding.script(book.plan)) }
      }
    >
      if voice.is_speaking { "Stop" } else { "Read aloud" }
    </button>
    <button class="small" on.click={copy_order()}>"Copy"</button>
    <button class="small" on.click={Window.print()}>"Print"</button>
  </div>
}
