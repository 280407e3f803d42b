// "Swap with…", from a vehicle's menu.
import json
import test_tabs { BrowserTab, css, open_tab }
import ../rules/helpers { car, joiner, plan_of, port }
import ./helpers/handling { amend, dismiss_notice, key_in, pick, press_each, swap, turn_to }
import ./helpers/opening { at_the_ramp, doctor, open_at, open_on_a_phone, open_with }
import ./helpers/reading {
  lanes, lengths_left, line_of, news, next_call, notices, sample_lanes, stamp, swap_choice,
}

with test_tabs

fn choices(tab: BrowserTab) -> List<Text> { tab.texts(css("[role=menuitem]:has(.name)")) }

// Tries a swap that has to leave everyone where they were, and returns the notice.
fn refused(tab: BrowserTab, name: Str, other: Str) -> Text {
  before = (lanes(tab), news(tab))
  swap(tab, name, other)
  expect (lanes(tab), news(tab)) == before
  notice = notices(tab).join("\n")
  dismiss_notice(tab)
  notice
}

const bus_too_tall = "Not swapped. The side deck clears 2.1 m, too low for the school bus at 2.6 m."

test "the other bookings are listed by name and place, as the outline has them" {
  tab = open_tab("/")
  key_in(tab, "The nurse", "3")
  pick(tab, "The oil tanker", "Swap with…")
  expect choices(tab) == [
    "The feed truck Port lane",
    "Erlend's tractor Port lane",
    "The school bus Middle lane",
    "The birdwatchers Middle lane",
    "The minister Middle lane",
    "The vet Starboard lane",
    "The post van Starboard lane",
    "Mrs Flett Starboard lane",
    "The nurse Starboard lane",
    "Magnus On the quay",
  ]
}

test "a lone booking has nobody to swap with" {
  tab = open_at(plan_of([(port, car("Ann"))]))
  tab.click(line_of("Ann"))
  tab.click("Options for Ann")
  expect tab.is_disabled("Swap with…")
}

test "a swap on a full deck is one step, and is saved and announced" {
  tab = open_tab("/")
  swapped: List<Text> = [
    "The school bus, The nurse, Erlend's tractor, Flatbed trailer",
    "The feed truck, The birdwatchers, The oil tanker, The minister",
    sample_lanes[2],
    sample_lanes[3],
  ]

  swap(tab, "The feed truck", "The school bus")
  expect lanes(tab) == swapped and lengths_left(tab) == ["4.7 m", "2.3 m", "5.3 m"]
  expect stamp(tab) == "2 boxed in on the run"
  expect news(tab)
    == "Swapped the feed truck with the school bus. "
      + "The feed truck moved to the middle lane, ahead of the birdwatchers."
  turn_to(tab, "Wave aboard")
  expect next_call(tab) == "The school bus next, to the port lane."
  tab.click("Undo")
  expect lanes(tab) == sample_lanes and tab.is_disabled("Undo")
  tab.click("Redo")
  tab.reload()
  expect lanes(tab) == swapped
}

test "Escape calls a swap off, and the keys alone can make one" {
  tab = open_tab("/")
  tab.focus(css("[role=tree]"))
  press_each(tab, "down tab enter end up up enter")
  expect choices(tab).size == 10
  tab.press("escape")
  expect choices(tab).is_empty() and lanes(tab) == sample_lanes and tab.is_disabled("Undo")

  press_each(tab, "enter down enter")
  expect lanes(tab)[0] == "Erlend's tractor, Flatbed trailer, The nurse, The feed truck"
  expect lengths_left(tab)[0] == "1.9 m" and stamp(tab) == "3 boxed in on the run"

  // The keys are back in the outline, and still on the feed truck.
  tab.press("shift+up")
  expect lanes(tab)[0] == "Erlend's tractor, Flatbed trailer, The feed truck, The nurse"
}

test "Escape also calls off one that the pointer began" {
  tab = open_tab("/")
  pick(tab, "The feed truck", "Swap with…")
  tab.press("escape")
  expect choices(tab).is_empty() and lanes(tab) == sample_lanes and tab.is_disabled("Undo")
}

fn drawn_at(tab: BrowserTab, name: Str) -> F64 {
  tab.bounding_box(css(".on-quay[data-name=\"{name}\"]")).x
}

test "a swap with the quay takes that very turn in its queue, in the outline and on the drawing" {
  tab = open_with([car("the baker", island: :calfholm, length: 4.3)])
  tab.set_reduced_motion(true)
  swap(tab, "Magnus", "The oil tanker")
  expect lanes(tab)[1] == "The school bus, The birdwatchers, Magnus, Boat trailer, The minister"
  expect lengths_left(tab)[1] == "2.3 m" and lanes(tab)[3] == "The oil tanker, The baker"
  expect drawn_at(tab, "the oil tanker") < drawn_at(tab, "the baker")
  swap(tab, "The oil tanker", "The baker")
  expect lanes(tab)[3] == "The baker, The oil tanker"
  expect drawn_at(tab, "the baker") < drawn_at(tab, "the oil tanker")
}

test "a swap is refused from either menu if one of the two wouldn't fit" {
  set_time_limit(2m)
  tab = open_tab("/")
  too_long =
    "Not swapped. The oil tanker would overfill the port lane by 1.6 m from Kirkhaven to Arnsay."
  expect refused(tab, "The nurse", "The oil tanker") == too_long
  expect refused(tab, "The oil tanker", "The nurse") == too_long
  expect refused(tab, "The vet", "The school bus") == bus_too_tall
  expect tab.is_disabled("Undo")
}

test "if neither would fit, the reason is for the one whose menu was used" {
  set_time_limit(2m)
  tab = open_tab("/")
  amend(tab, "Mrs Flett", [("Its length (m)", "7.0")])
  expect refused(tab, "Mrs Flett", "The school bus")
    == "Not swapped. Mrs Flett, with the livestock trailer, would overfill the middle lane "
      + "by 0.1 m from Kirkhaven to Arnsay."
  expect refused(tab, "The school bus", "Mrs Flett") == bus_too_tall
}

test "joiners are swapped if they fit on their own crossings" {
  set_time_limit(2m)
  tab = open_with([doctor, joiner("the teacher", :arnsay, island: :bruna, length: 5.9)])

  key_in(tab, "The doctor", "1")
  key_in(tab, "The teacher", "2")
  expect refused(tab, "The doctor", "The teacher")
    == "Not swapped. The teacher would overfill the port lane by 0.1 m from Arnsay to Bruna."
  amend(tab, "The teacher", [("Length (m)", "5.8")])
  swap(tab, "The doctor", "The teacher")
  turn_to(tab, "Arnsay")
  tab.click("Leaving")
  expect lengths_left(tab) == ["0.0 m", "6.6 m", "10.2 m"]
}

test "no swap puts a joiner ahead of one from Kirkhaven" {
  tab = open_with([doctor])
  expect refused(tab, "The feed truck", "The doctor")
    == "Not swapped. The doctor boards at Arnsay, and a lane is in order of boarding port."
  swap(tab, "The minister", "The doctor")
  expect lanes(tab)[1].ends_with("The oil tanker, The doctor")
}

test "one that has been waved aboard isn't swapped" {
  tab = at_the_ramp(waved: 1)
  waved =
    "Not swapped. You've waved the feed truck aboard. Take the tick back with “Back one” first."
  expect refused(tab, "The school bus", "The feed truck") == waved
}

test "a tab that hasn't heard of another's change swaps nobody who is aboard or struck out" {
  var plan = plan_of([(port, car("Ann")), (port, car("Bo"))])
  tab = open_at(plan)
  is_waved = each(true, false)
  if is_waved { plan.wave_on(1) } else { plan.strike_out(1) }
  tab.store(:local, "plan", json.encode(plan), is_heard: false)
  swap(tab, "Bo", "Ann")
  reason = if is_waved { "You've waved Ann aboard." } else { "That booking has been struck out." }
  expect notices(tab)[0].starts_with("Not swapped. {reason}")
  expect tab.stored(:local, "plan") == json.encode(plan)
}

test "Undo of a swap waits while either of the two has a tick" {
  tab = at_the_ramp()
  swap(tab, "The feed truck", "The school bus")
  tab.click("Wave on")
  tab.click("Undo")
  expect notices(tab)[0].starts_with("Not undone. You've waved the school bus aboard.")
  tab.click("Back one")
  tab.click("Undo")
  expect lanes(tab) == sample_lanes
}

test "on a phone, a swap can be made by taps" {
  tab = open_on_a_phone(360, 740)
  tab.tap(line_of("The nurse"))
  for target in ["Options for the nurse", "Swap with…"] { tab.tap(target) }
  tab.tap(swap_choice("The vet"))
  expect lanes(tab)[0].starts_with("The feed truck, The vet")
}

test "a long list with a long name in it fits a phone, and its last can be chosen" {
  tab = open_with([car("W".repeat(60))] + List.filled_by(20, at => car("Driver {at + 1}")))
  tab.resize(360, 740)
  pick(tab, "The vet", "Swap with…")
  expect not tab.overflows_horizontally(css("html, [role=menu]"))
  tab.click(swap_choice("Driver 20"))
  expect lanes(tab)[2].starts_with("Driver 20, The post van")
}
