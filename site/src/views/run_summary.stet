// How the whole run will go, as the plan stands.
import ../book
import ../rules/boat { Island }
import ../rules/unloading
import ../rules/words { names }

pub view RunSummary() {
  waiting = book.plan.queue(:quay)
  booked = book.plan.bookings.size

  <ol class="run">
    <li>
      <h3>{boat.home_port} <small>" {boat.departure}"</small></h3>
      if booked == 0 {
        <p>"Nobody is booked yet."</p>
      } else {
        <p>"{booked - waiting.size} of {booked} aboard."</p>
      }
      if not waiting.is_empty() { <p class="trouble">"Left on the quay: {names(waiting)}."</p> }
    </li>
    for island in Island.all { <PortOfCall island={island}/> }
  </ol>
}

view PortOfCall(island: Island) {
  arrival = unloading.arrival(book.plan, island)
  free = arrival.free.size

  <li class="for-{island.name}">
    <h3>{island.title} <small>" {island.arrival}"</small></h3>
    if free > 0 {
      <p>"{free.with_noun("drives", "drive")} straight off."</p>
    } else if arrival.boxed_in.is_empty() {
      <p>"Nobody to land."</p>
    }
    if not arrival.boxed_in.is_empty() {
      <p class="trouble">"Boxed in: {names(arrival.boxed_in.map(it => it.booking))}."</p>
    }
  </li>
}
