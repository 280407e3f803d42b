// How the whole run will go, as the plan stands.
import ../book
import ../rules/boat { Island, Port }
import ../rules/scenes
import ../rules/unloading
import ../rules/words { names }

pub view RunSummary() {
  waiting = book.plan.left_at(:kirkhaven).size
  booked = book.plan.bookings.count(it => it.vehicle.boards_at == :kirkhaven)

  <ol class="run">
    <li>
      <h3>{boat.home_port} <small>" {boat.departure}"</small></h3>
      if book.plan.bookings.is_empty() {
        <p>"Nobody is booked yet."</p>
      } else if booked == 0 {
        <p>"Nobody boards here."</p>
      } else {
        <p>"{booked - waiting} of {booked} aboard."</p>
      }
      <LeftAt port={:kirkhaven}/>
    </li>
    for island in Island.all { <PortOfCall island={island}/> }
  </ol>
}

view PortOfCall(island: Island) {
  arrival = unloading.arrival(book.plan, island)
  free = arrival.free.size

  <li class="for-{island.name}">
    <h3>{island.title} <small>" {island.arrival}"</small></h3>
    if free > 0 {
      <p>"{free.with_noun("drives", "drive")} straight off."</p>
    } else if arrival.boxed_in.is_empty() {
      <p>"Nobody to land."</p>
    }
    if not arrival.boxed_in.is_empty() {
      <p class="trouble">"Boxed in: {names(arrival.boxed_in.map(it => it.booking))}."</p>
    }
    if not arrival.joining.is_empty() { <p>"Joining: {names(arrival.joining)}."</p> }
    if scenes.port_at(island) is some(port) { <LeftAt port={port}/> }
  </li>
}

view LeftAt(port: Port) {
  waiting = book.plan.left_at(port)

  if not waiting.is_empty() { <p class="trouble">"Left on the quay: {names(waiting)}."</p> }
}
