// The boat, and the sea and shores around her.
import ../rules/boat { Island, Lane }
import ../rules/deck_layout { amidships, lane_center, lane_top, lane_width, quay_top, units, width }
import ../rules/words { meters }

const ripples = [
  (8, 42), (148, 30), (3, 120), (158, 92), (2, 230), (159, 268), (12, 322), (142, 329),
]

pub view Sea() {
  <rect class="sea" width={width} height="100%"/>
  for i, (x, y) in ripples key i {
    <path class="ripple" d="M{x} {y}q2.2 2.5 4.5 0q2.2 2.5 4.5 0"/>
  }
}

pub view OpenWater() { <text class="caption" x="85" y="27">"↑ Bow"</text> }

pub view Shore(island: Island) {
  <g class="shore for-{island.name}">
    <path class="land" d="M0 0V14Q14 27 34 22T64 27H106Q122 31 136 22T170 16V0"/>
    <path class="house" d="M18 15V9l4-4 4 4v6zM29 16v-4l3-3 3 3v4zM144 15l1-10h3l1 10z"/>
    <Ramp y={25}/>
    <text class="island-name" x="85" y="17">{island.title}</text>
  </g>
}

pub view Quay(port: Str, bottom: Int) {
  <rect class="quay" y={quay_top} width={width} height={bottom - quay_top}/>
  <path class="coping" d="M0 {quay_top + 1}h{width}"/>
  <Ramp y={quay_top - 14}/>
  <text class="caption" x="85" y={bottom - 4}>"{port} quay"</text>
}

view Ramp(y: Int) {
  <path class="ramp" d="M66 {y}h38v16h-38zm0 4h38m-38 4h38m-38 4h38"/>
}

pub view Hull() {
  <path
    class="hull"
    d="M62 39H108Q153 44 153 100V268Q153 324 108 329H62Q17 324 17 268V100Q17 44 62 39Z"
  />
  <text class="boat-name" transform="translate(25 {amidships}) rotate(-90)">{boat.name}</text>
  for lane in Lane.all {
    <g transform="translate({lane_center(lane) - lane_width / 2} {lane_top(lane)})">
      <rect class="lane lane-{lane.name}" width={lane_width} height={units(lane.length)}/>
      if lane.headroom is some(headroom) {
        <SideDeck length={units(lane.length)} headroom={meters(headroom)}/>
      }
    </g>
  }
}

view SideDeck(length: Int, headroom: Str) {
  for y in 0..length - 14 by 5 { <path class="hatch" d="M0 {y + 15}l{lane_width} -15"/> }
  <rect class="side-deck" x={lane_width} y="20" width="10" height={length - 40}/>
  <text class="side-deck-name" transform="translate({lane_width + 3} {length / 2}) rotate(90)">
    "Side deck overhead: {headroom} headroom"
  </text>
}
