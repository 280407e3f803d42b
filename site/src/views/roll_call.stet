// The order in which to wave people aboard, ticked off as they go.
import widgets/toasts
import ../book
import ../bookmark
import ../ramp
import ../rules/boarding
import ../rules/boat { Lane, Port }
import ../rules/plans { Booking }
import ../rules/words
import ../voice
import ./layout
import ./live_region { LiveRegion }

// A reading is out of date once the order changes, and has no Stop button once the page is turned.
task stop_reading {
  restart on book.plan.bookings, bookmark.chapter

  voice.hush()
}

action copy_order() {
  skip if running

  if await Clipboard.write(boarding.script(book.plan)) {
    toasts.show("The order has been copied.", kind: :success)
  } else {
    toasts.show("This browser wouldn't copy it.")
  }
}

// A narrow window has this page above the outline. In a very short one, the top isn't far enough.
pub fn bring_into_view() {
  if layout.is_narrow() { Window.scroll("html", 0, 0) }
  Window.scroll_into_view("waving")
}

pub view RollCall() {
  if ramp.calls.is_empty() {
    <p class="remark">"Nobody has a place on deck yet."</p>
  } else {
    <Waving/>
  }
  for port in Port.all { <PortCalls port={port}/> }
  if not ramp.calls.is_empty() { <Sharing/> }
}

view Waving() {
  has_joiners = ramp.calls.any(it => it.vehicle.boards_at != :kirkhaven)

  <div id="waving" class="waving">
    <p class="next" class.has-joiners={has_joiners}>
      <LiveRegion turn={book.plan.ticks.size}>
        if ramp.next is some(booking) {
          <NextCall booking={booking}/>
        } else {
          <b>"That's the last one."</b>
          " Raise the ramp."
        }
      </LiveRegion>
    </p>
    <button
      class="primary"
      disabled={ramp.next is none}
      on.click={if ramp.next is some(booking) { book.wave_on(booking) }}
    >
      "Wave on"
    </button>
    <button class="ghost" disabled={book.plan.ticks.is_empty()} on.click={book.back_one()}>
      "Back one"
    </button>
  </div>
}

view NextCall(booking: Booking) {
  name = words.capitalized(booking.vehicle.name)
  port = booking.vehicle.boards_at
  lane = words.place_name(booking.place)

  if boarding.is_between_ports(book.plan) {
    <b>"Raise the ramp."</b>
    " {name} is next, at {port.title}, to {lane}."
  } else {
    <b>{name}</b>
    if port == :kirkhaven { " next, to {lane}." } else { " next, at {port.title}, to {lane}." }
  }
}

view PortCalls(port: Port) {
  if not book.plan.bookings.any(it => it.vehicle.boards_at == port) { return }

  waiting = book.plan.left_at(port)

  <div class="roll">
    <h3>"At {port.title}"</h3>
    for lane in Lane.all { <LaneCalls port={port} lane={lane}/> }
    if not waiting.is_empty() {
      <p class="trouble">"Staying on the quay: {words.names(waiting)}."</p>
    }
  </div>
}

fn is_called(booking: Booking, port: Port, lane: Lane) -> Bool {
  booking.vehicle.boards_at == port and booking.place == :aboard(lane)
}

view LaneCalls(port: Port, lane: Lane) {
  first = ramp.calls.find_where(it => is_called(it, port, lane)) else return

  <h4>{lane.title}</h4>
  <ol start={first + 1}>
    for booking in ramp.calls {
      if not is_called(booking, port, lane) { continue }
      <li class.waved={book.plan.is_waved(booking.id)} class.up-next={booking == ramp.next}>
        {boarding.call(booking.vehicle)}
      </li>
    }
  </ol>
}

view Sharing() {
  <div class="sharing">
    <button
      class="small"
      on.click={
        if voice.is_speaking { voice.hush() } else { voice.read_out(boarding.script(book.plan)) }
      }
    >
      if voice.is_speaking { "Stop" } else { "Read aloud" }
    </button>
    <button class="small" on.click={copy_order()}>"Copy"</button>
    <button class="small" on.click={Window.print()}>"Print"</button>
  </div>
}
