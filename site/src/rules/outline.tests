import ./helpers { car, plan_of, port, starboard, towing }

fn sketch(item: Item) -> Text {
  if item.children.is_empty() { return item.label }
  "{item.label} ({item.children.map(sketch).join(", ")})"
}

test "vehicles that are alike each have a line, with a trailer beneath those that tow one" {
  plan = plan_of([
    (Place.quay, towing(car("the visitor"))),
    (port, car("the visitor")),
    (starboard, car("the vet")),
    (port, towing(car("the visitor"))),
    (port, car("the visitor")),
  ])

  expect items(plan).map(sketch) == [
    "Port lane (The visitor, The visitor (Flatbed trailer), The visitor)",
    "Middle lane",
    "Starboard lane (The vet)",
    "On the quay (The visitor (Flatbed trailer))",
  ]
}

test "a line stands for nothing once its vehicle is struck out, or its trailer unhitched" {
  var plan = plan_of([(port, towing(car("Ann"))), (port, towing(car("Bo")))])
  plan.strike_out(1)
  plan.amend(2, car("Bo"))
  expect line(plan, each("vehicle-1", "trailer-1", "trailer-2")) is none
}
