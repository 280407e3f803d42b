import test_tabs { css }
import ./reading { at_the_ramp, click_each, lanes, lengths_left, next_call, ticked }

with test_tabs

test "the skipper works around those who are aboard, and the nurse stays boxed in" {
  tab = at_the_ramp(waved: 2)
  click_each(tab, ["Kirkhaven", "Ask the skipper", "Wave aboard"])
  expect lanes(tab) == [
    "The feed truck, The nurse, The birdwatchers",
    "The school bus, Erlend's tractor, Flatbed trailer, The oil tanker, The minister",
    "The post van, The vet, Mrs Flett, Livestock trailer",
    "Magnus, Boat trailer",
  ]
  expect lengths_left(tab) == ["5.5 m", "1.5 m", "5.3 m"]
  expect tab.texts(css(".stamp")) == ["1 boxed in on the run"]
  expect ticked(tab) == ["The feed truck", "The nurse"]
  expect next_call(tab) == "The birdwatchers next, to the port lane."
}
