// The words of the notice that says what the skipper did.
import ../plans { Plan }
import ../unloading
import ../words

// A long notice would cover the page, so it only has this many names of those left behind.
const most_named = 3

fn left_behind(plan: Plan, stopped_short: Bool) -> Text {
  waiting = plan.queue(:quay)
  unplaced = waiting.filter(it => not plan.has_left(it.vehicle.boards_at))
  late = waiting.filter(it => plan.has_left(it.vehicle.boards_at))

  var text = ""
  if not unplaced.is_empty() {
    lack = if stopped_short { "She found no room" } else { "There's no room" }
    text += " {lack} for {words.some_names(unplaced, most_named)}."
  }

  if not late.is_empty() {
    text += " The boat has left without {words.some_names(late, max(most_named - unplaced.size, 0))}."
  }

  text
}

pub fn explain(before: Plan, after: Plan, stopped_short: Bool = false) -> Text {
  changed = after.bookings.filter(it => before.find(it.id)?.place != it.place)

  // The lanes are in island order just if nobody is boxed in.
  stuck = unloading.standings(after).count(it => it.is_boxed_in())
  var text = if before == after {
    "The skipper would leave it as it is."
  } else if changed.is_empty() and stuck == 0 {
    "The skipper put each lane in island order."
  } else if changed.is_empty() {
    "The skipper reordered those still to board."
  } else if changed.size > 3 {
    order = if stuck == 0 { ", in island order" } else { "" }
    "The skipper found new places for {changed.size} vehicles{order}."
  } else {
    sent =
      words.listed(changed.map(it => "{it.vehicle.name} to {words.place_name(it.place)}"), "and")
    order = if stuck == 0 { ", with each lane in island order" } else { "" }
    "The skipper sent {sent}{order}."
  }

  if stuck > 0 { text += " {stuck.with_noun("is", "are")} still boxed in." }
  text += left_behind(after, stopped_short)
  if stopped_short {
    text += " She stopped short of trying everything, so it may not be the best."
  }

  text
}
