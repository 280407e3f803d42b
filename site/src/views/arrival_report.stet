// What happens when the ramp goes down at one island.
import ../book
import ../rules/boat { Island, Port }
import ../rules/plans { Booking }
import ../rules/unloading
import ../rules/words { capitalized, names }

pub view ArrivalReport(island: Island) {
  arrival = unloading.arrival(book.plan, island)

  if arrival.free.is_empty() and arrival.boxed_in.is_empty() {
    <p class="remark">"Nobody aboard is for {island.title}."</p>
  }
  <dl class="arrival">
    if not arrival.boxed_in.is_empty() {
      <div>
        <dt class="trouble">"Boxed in"</dt>
        for stuck in arrival.boxed_in key stuck.booking.id {
          <dd class="trouble">
            <b>{capitalized(stuck.booking.vehicle.name)}</b>
            ", behind {names(stuck.boxed_in_by)} in {words.place_name(stuck.booking.place)}."
          </dd>
        }
      </div>
    }
    <Group title="Driving straight off" bookings={arrival.free}/>
    <Group title="Staying aboard" bookings={arrival.staying}/>
    <Group title="Joining here" bookings={arrival.joining}/>
    <Group title="Joining later" bookings={arrival.joining_later}/>
    <Group title="Landed earlier" bookings={arrival.landed}/>
    for port in Port.all {
      if port.call <= island.call {
        <Group title="Left at {port.title}" bookings={book.plan.left_at(port)}/>
      }
    }
  </dl>
}

view Group(title: Str, bookings: [Booking]) {
  if not bookings.is_empty() {
    <div><dt>{title}</dt><dd>"{capitalized(names(bookings))}."</dd></div>
  }
}
