import test_tabs { css, open_tab }
import ./reading { lanes, lengths_left, sample_lanes }

with test_tabs

test "the book opens at the sample load, with the length left in each lane" {
  tab = open_tab("/")
  expect lanes(tab) == sample_lanes
  expect lengths_left(tab) == ["1.9 m", "5.1 m", "5.3 m"]
  expect tab.texts(css(".waiting")) == ["1 waiting"]
}

test "a line gives its length and island, and its height if that's too much for the side deck" {
  entries = open_tab("/").texts(css(".entry"))
  expect entries[..3] == [
    "Port lane 1.9 m left of 24.0 m",
    "The feed truck 3.4 m high 8.6 m 3 Calfholm",
    "The nurse 3.9 m 1 Arnsay",
  ]
  expect entries[16..] == ["Magnus 5.2 m 1 Arnsay", "Boat trailer 2.4 m high 5.0 m"]
}
