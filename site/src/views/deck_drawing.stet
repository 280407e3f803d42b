// The deck from above, with every length to scale.
import ../book
import ../bookmark
import ../ramp
import ../rules/boat { Lane }
import ../rules/deck_layout { Spot, lane_center, lane_top, units }
import ../rules/plans { Booking }
import ../rules/unloading
import ../rules/words
import ./boat_drawing { Hull, OpenWater, Quay, Sea, Shore }
import ./deck_hand { Grip }
import ./vehicle_drawing { VehicleDrawing }

pub view DeckDrawing() {
  scene = bookmark.scene
  height = deck_layout.height(book.plan, scene)

  <svg
    id="deck"
    viewBox="0 0 {deck_layout.width} {height}"
    role="img"
    aria-label="The deck from above, as it's loaded {words.crossing(scene.crossing())}"
    on.touchmove={if deck_hand.grip is not none { event.prevent_default() }}
  >
    <Sea/>
    if scene is :arriving(island) {
      <Shore key={island} island={island}/>
    } else {
      <OpenWater/>
    }
    <Quay port={scene.port_title()} bottom={height}/>
    <Hull/>
    for lane in Lane.all { <SpareLength lane={lane}/> }
    for spot in deck_layout.all_spots(deck_hand.preview, scene) key spot.booking.id {
      <Parked spot={spot}/>
    }
    if deck_hand.grip is some(grip) { <Carried grip={grip}/> }
  </svg>
}

view Carried(grip: Grip) {
  vehicle = book.plan.find(grip.id)?.vehicle else return

  <g class="carried for-{vehicle.island.name}" transform="translate({grip.x} {grip.y})">
    <g transform="translate(0 {-units(vehicle.full_length()) / 2})">
      <VehicleDrawing vehicle={vehicle}/>
    </g>
    if deck_hand.refusal is some(refusal) {
      <g class="refusal">
        <rect x="-26" y="-6" width="52" height="12" rx="2"/>
        <text>
          match refusal {
            :misfit(:too_tall(_)) => "Too tall"
            :misfit(:too_long(_, _, over_by)) => "{words.meters(over_by)} too long"
            :waved(waved) if waved.id == grip.id => "Waved aboard"
            :waved(_) => "Place taken"
            :boat_has_left(_) => "Boat has left"
            :not_booked => "Struck out"
          }
        </text>
        if refusal is :misfit(:too_long(_, crossing, _)) {
          <rect x="-46" y="5" width="92" height="11" rx="2"/>
          <text y="10">{words.crossing(crossing)}</text>
        }
      </g>
    }
  </g>
}

view SpareLength(lane: Lane) {
  spare = deck_hand.preview.length_left(lane, bookmark.scene.crossing())

  // A smaller gap has no room for the figure.
  if spare >= 0.8 {
    <text
      class="spare"
      x={lane_center(lane)}
      y={lane_top(lane) + units(lane.length) - units(spare) / 2}
    >
      {words.meters(spare)}
    </text>
  }
}

// At an island, only those who want to get off there are marked.
fn is_marked_stuck(booking: Booking) -> Bool {
  if bookmark.chapter is :island(island, _) and island != booking.vehicle.island { return false }
  unloading.standing_of(deck_hand.preview, booking)?.is_boxed_in() else false
}

view Parked(spot: Spot) {
  booking = spot.booking
  vehicle = booking.vehicle
  is_stuck = is_marked_stuck(booking)

  <g
    class="parked for-{vehicle.island.name}"
    class.on-quay={bookmark.scene.has_on_its_quay(booking)}
    class.expected={bookmark.chapter == :boarding and ramp.is_still_to_board(booking)}
    class.stuck={is_stuck}
    class.chosen={bookmark.chosen?.id == booking.id}
    class.held={deck_hand.grip?.id == booking.id}
    role="presentation"
    data-name={vehicle.name}
    style.translate="{spot.x}px {spot.y}px"
    on.pointerdown={deck_hand.press(booking.id, event)}
    on.click={deck_hand.show_in_outline(booking.id)}
  >
    <title>"{words.capitalized(vehicle.name)}, for {vehicle.island.title}"</title>
    <rect class="footprint" x="-18" width="36" height={units(vehicle.full_length())} rx="3"/>
    <g class="rig"><VehicleDrawing vehicle={vehicle}/></g>
    <RoofLabel name={vehicle.name} y={units(vehicle.length) * 4 / 7}/>
    if is_stuck {
      <g class="alarm" transform="translate(12 4)">
        <circle r="4.5"/><path d="M0 -2.4V0.4M0 2.4v0"/>
      </g>
    }
  </g>
}

view RoofLabel(name: Str, y: Int) {
  lines = words.roof_label(name)

  <g class="roof" style.translate="0 {y}px">
    for i, line in lines key i { <text y={i * 6 - (lines.size - 1) * 3}>{line}</text> }
  </g>
}
