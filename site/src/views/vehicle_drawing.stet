// Vehicles as they look from the wheelhouse. Each is drawn nose up, down from its front bumper.
import ../rules/deck_layout { units }
import ../rules/vehicles { Kind, TrailerKind, Vehicle }

// Each kind is drawn at a typical length, and stretched to the length that was booked.
table drawn_length(kind: Kind) -> F64 {
  :car or :tractor                       => 42.0
  :van or :pickup or :minibus or :camper => 54.0
  :truck or :tanker                      => 80.0
}

const drawn_trailer_length = 46.0

pub view VehicleDrawing(vehicle: Vehicle) {
  length = F64(units(vehicle.length))

  if vehicle.trailer is some(trailer) {
    stretch = F64(units(trailer.length)) / drawn_trailer_length
    <g class="drawing" transform="translate(0 {length}) scale(1 {stretch})">
      <path d="M-5 10 0 -2 5 10"/>
      <Towed kind={trailer.kind}/>
    </g>
  }
  <g class="drawing" transform="scale(1 {length / drawn_length(vehicle.kind)})">
    <Body kind={vehicle.kind}/>
  </g>
}

view Body(kind: Kind) {
  match kind {
    :car => {
      <rect class="paint" x="-12" y="1.5" width="24" height="39" rx="7"/>
      <path class="glass" d="M-9.5 10Q0 6 9.5 10L8 15H-8ZM-8 32H8L9 36Q0 38 -9 36Z"/>
    }
    :van | :pickup | :minibus | :camper => {
      <rect class="paint" x="-13" y="1.5" width="26" height="51" rx="4.5"/>
      <path class="glass" d="M-10.5 9Q0 5.5 10.5 9L9.5 14H-9.5Z"/>
      <VanRoof kind={kind}/>
    }
    :tractor => {
      <path class="tire" d="M-13 5h5v11h-5zM8 5h5v11h-5zM-16 22h6v18h-6zM10 22h6v18h-6z"/>
      <rect class="paint" x="-6.5" y="1.5" width="13" height="20" rx="3"/>
      <rect class="paint" x="-11" y="17" width="22" height="22" rx="3"/>
    }
    :truck => {
      <Cab/>
      <rect class="paint" x="-15" y="20" width="30" height="58.5" rx="1"/>
      <path class="seam" d="M-15 28h30M-15 62h30M-15 70h30"/>
    }
    :tanker => {
      <Cab/>
      <rect class="paint" x="-14.5" y="20" width="29" height="58.5" rx="12"/>
      <circle class="pale" cy="29" r="3.5"/>
      <circle class="pale" cy="69" r="3.5"/>
    }
  }
}

view Cab() {
  <rect class="paint" x="-14" y="1.5" width="28" height="17" rx="4"/>
  <path class="glass" d="M-11.5 5.5Q0 3 11.5 5.5L10.5 10H-10.5Z"/>
}

view VanRoof(kind: Kind) {
  match kind {
    :pickup => <rect class="pale" x="-10" y="33" width="20" height="16.5" rx="1"/>
    :minibus => <path class="windows" d="M-11 17V50M11 17V50"/>
    :camper => <rect class="pale" x="-5" y="39" width="10" height="8" rx="1.5"/>
    else => <path class="seam" d="M-6 40V50M0 40V50M6 40V50"/>
  }
}

view Towed(kind: TrailerKind) {
  <path class="tire" d="M-15 25h30v9h-30z"/>
  match kind {
    :flatbed => {
      <rect class="paint" x="-13" y="8" width="26" height="36.5" rx="1"/>
      for y in [11, 22, 33] {
        <rect class="pale" x="-10" y={y} width="20" height="9" rx="3"/>
      }
    }
    :livestock => {
      <rect class="paint" x="-12" y="8" width="24" height="36.5" rx="2"/>
      for x in [-5, 5] {
        <ellipse class="pale" cx={x} cy="29" rx="4.2" ry="10"/>
        <ellipse class="tire" cx={x} cy="18" rx="1.6" ry="3.5"/>
      }
    }
    :boat => {
      <path class="paint" d="M0 5Q17 18 11 44.5H-11Q-17 18 0 5Z"/>
      <path class="pale" d="M0 11Q12 20 8 41H-8Q-12 20 0 11ZM-8 24H8M-9 33H9"/>
    }
    :caravan => {
      <rect class="paint" x="-13.5" y="8" width="27" height="36.5" rx="7"/>
      <rect class="pale" x="-5" y="21" width="10" height="10" rx="1.5"/>
    }
  }
}
