// What screen readers are given.
import test_tabs { BrowserTab, css, open_tab }
import ../rules/helpers { car, plan_of, port }
import ./helpers/handling { click_each, pick, press_each, turn_to }
import ./helpers/opening { open_at }
import ./helpers/reading { swap_choice }

with test_tabs

// A live region is only read out when its text changes. The stamp's is left out.
fn announced(tab: BrowserTab, step: fn()) -> Text {
  regions = css("[role=status]:not(.page-head *, .toasts, .toasts *)")
  before = tab.texts(regions)
  step()

  var changed = List<Text>()
  for at, text in tab.texts(regions) {
    if text != "" and text != before[at] { changed.push(text) }
  }

  changed.join(" | ")
}

test "a swap, an Undo and a Redo are announced every time" {
  tab = open_tab("/")
  for _ in 0..2 {
    tab.click("Ask the skipper")
    pick(tab, "The post van", "Swap with…")
    expect announced(tab, () => tab.click(swap_choice("The vet")))
      == "Swapped the post van with the vet. The post van moved to the starboard lane, ahead of Mrs Flett."
  }

  for _ in 0..3 { expect announced(tab, () => tab.click("Undo")) == "Undone." }
  for _ in 0..2 { expect announced(tab, () => tab.click("Redo")) == "Redone." }
}

table Deed         | words: Str {
  move             | "Jo moved to the quay, last in line."
  book             | "Booked Jo."
  amend            | "Amended Jo."
  strike_out       | "Struck out Jo."
  wave_on          | "Jo next, to the port lane."
  back_one         | "Jo next, to the port lane."
  rub_out_ticks    | "Rubbed out the ticks."
  send_to_the_quay | "Everyone is on the quay."
  start_again      | "Started again."
}

// Does all but the last click of a deed, with nothing else for the book to announce, and returns
// that click's button.
fn lead_up_to(tab: BrowserTab, deed: Deed) -> Text {
  match deed {
    :move | :amend | :strike_out => {
      tab.press_in(css("[role=tree]"), "home")
      press_each(tab, "down tab enter")
      if deed == :move { return "Send to the quay" }
      if deed == :strike_out { return "Strike out" }
      tab.click("Amend…")
      "Save"
    }
    :book => {
      tab.click("Book a vehicle")
      tab.type("Who", "Jo")
      "Add to the quay"
    }
    :wave_on => {
      turn_to(tab, "Wave aboard")
      "Wave on"
    }
    :back_one => {
      click_each(tab, ["Wave aboard", "Wave on"])
      "Back one"
    }
    :rub_out_ticks => {
      click_each(tab, ["Wave aboard", "Wave on", "Kirkhaven", "Start again"])
      "Rub out the ticks"
    }
    :send_to_the_quay => {
      click_each(tab, ["Ask the skipper", "Start again"])
      "Send everyone to the quay"
    }
    :start_again => {
      click_each(tab, ["Start again", "Bring back the sample load"])
      "Rub out"
    }
  }
}

test "every change is announced each time, even in the words of the last" {
  set_time_limit(4m)
  deed = Deed.all[each(0..Deed.all.size)]
  tab = open_at(plan_of(List.filled(4, (port, car("Jo")))))
  for _ in 0..3 {
    button = lead_up_to(tab, deed)
    expect announced(tab, () => tab.click(button)) == deed.words
  }
}
