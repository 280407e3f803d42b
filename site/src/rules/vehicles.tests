import ./helpers { car, towing }

test "a trailer adds to its vehicle's length" {
  expect car("Ann", length: 4.2).full_length() == 4.2
  expect towing(car("Ann", length: 4.2), length: 3.9).full_length() == 8.1
}

test "the side deck takes 2.1 m and no more" {
  expect car("Ann", height: 2.1).is_low_enough_for(:starboard)
  expect not car("Ann", height: 2.2).is_low_enough_for(:starboard)
  expect car("Ann", height: 4.5).is_low_enough_for(each(Lane.port, Lane.middle))
}

test "a vehicle and its trailer both have to clear the side deck" {
  expect not towing(car("Ann", height: 1.5), height: 2.2).is_low_enough_for(:starboard)
  expect not towing(car("Ann", height: 2.2), height: 1.5).is_low_enough_for(:starboard)
}
