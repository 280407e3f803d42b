// The three kinds of line in the outline.
import icons { Icon }
import ../book
import ../bookmark
import ../rules/boat { Lane, Meters }
import ../rules/notes { Note }
import ../rules/outline { Line }
import ../rules/plans { Booking }
import ../rules/scenes { Scene }
import ../rules/unloading
import ../rules/vehicles { Trailer }
import ../rules/words { capitalized, meters }
import ./marks { IslandTag, VehicleIcon }

// At an island, the lines look back on who has landed or was left. Elsewhere they tell of the whole
// run, whichever deck is drawn.
live looking_back_from: Scene? = if bookmark.chapter is :island(_, _) {
  bookmark.scene
} else {
  none
}

fn is_faded(booking: Booking) -> Bool {
  @looking_back_from is some(scene) and unloading.is_done_with(booking, scene)
}

pub view OutlineLine(line: Line) {
  match line {
    :heading(:aboard(lane)) => <LaneLine lane={lane}/>
    :heading(:quay) => <QuayLine/>
    :vehicle(booking) => <VehicleLine booking={booking}/>
    :trailer(booking, trailer) => <TrailerLine booking={booking} trailer={trailer}/>
  }
}

view LaneLine(lane: Lane) {
  <span class="line heading">
    <span class="entry">
      <span class="name">{lane.title}</span>
      <span class="length-left">
        <b>{meters(book.plan.length_left(lane, bookmark.scene.crossing()))}</b>
        " left of {meters(lane.length)}"
      </span>
    </span>
    <Margin note={notes.beside_lane(book.plan, lane, bookmark.chosen)}/>
  </span>
}

view QuayLine() {
  <span class="line heading">
    <span class="entry">
      <span class="name">{words.place_title(:quay)}</span>
      <span class="waiting"><b>"{book.plan.queue(:quay).size}"</b> " waiting"</span>
    </span>
  </span>
}

view VehicleLine(booking: Booking) {
  vehicle = booking.vehicle

  <span class="line vehicle" class.ashore={is_faded(booking)}>
    <span class="entry">
      <VehicleIcon kind={vehicle.kind}/>
      <span class="name">{capitalized(vehicle.name)}</span>
      if @looking_back_from is none and book.plan.is_waved(booking.id) {
        <span class="tick">
          <Icon name={icons.check}/><span class="sr-only">"waved aboard"</span>
        </span>
      }
      <Measures length={vehicle.length} height={vehicle.height}/>
      <span class="bound-for">
        if vehicle.boards_at != :kirkhaven {
          <span class="boards-at">"{vehicle.boards_at.title} to "</span>
        }
        <IslandTag island={vehicle.island}/>
      </span>
    </span>
    if notes.beside_vehicle(book.plan, booking, @looking_back_from) is some(note) {
      <Margin note={note}/>
    }
  </span>
}

view TrailerLine(booking: Booking, trailer: Trailer) {
  <span class="line trailer" class.ashore={is_faded(booking)}>
    <span class="entry">
      <Icon name={icons.corner_down_right}/>
      <span class="name">{capitalized(trailer.kind.title)}</span>
      <Measures length={trailer.length} height={trailer.height}/>
      <span class="bound-for"></span>
    </span>
  </span>
}

view Margin(note: Note) { <span class="note {note.tone.name}">{note.text}</span> }

// A height is only worth the ink when it rules out a lane.
view Measures(length: Meters, height: Meters) {
  if Lane.all.any(lane => height > (lane.headroom else height)) {
    <span class="tall"><span class="height">"{meters(height)} "</span> "tall"</span>
  }
  <span class="length">{meters(length)}</span>
}
