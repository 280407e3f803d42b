// Small marks that are used all through the book.
import icons { Icon }
import ../rules/boat { Island }
import ../rules/vehicles { Kind }

table vehicle_icon(kind: Kind) -> icons.Drawing {
  :car or :pickup   => icons.car
  :van or :camper   => icons.van
  :minibus          => icons.bus
  :tractor          => icons.tractor
  :truck or :tanker => icons.truck
}

pub view VehicleIcon(kind: Kind) { <Icon name={vehicle_icon(kind)}/> }

pub view IslandTag(island: Island) {
  <span class="island-tag for-{island.name}"><b>"{island.call}"</b> " {island.title}"</span>
}
