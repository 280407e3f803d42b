// What screen readers are given.
import test_tabs { BrowserTab, css, open_tab }
import ./reading { pick }

with test_tabs

// A live region is only read out when its text changes. The stamp's is left out.
fn announced(tab: BrowserTab, step: fn()) -> Text {
  regions = css("[role=status]:not(.page-head *, .toasts, .toasts *)")
  before = tab.texts(regions)
  step()

  var changed = List<Text>()
  for at, text in tab.texts(regions) {
    if text != "" and text != before[at] { changed.push(text) }
  }

  changed.join(" | ")
}

test "a swap, an Undo and a Redo are announced every time" {
  tab = open_tab("/")
  for _ in 0..2 {
    tab.click("Ask the skipper")
    pick(tab, "The post van", "Swap with…")
    expect announced(tab, () => tab.click(css("[role=menuitem] .name", text: "The vet")))
      == "Swapped the post van with the vet. The post van moved to the starboard lane, ahead of Mrs Flett."
  }

  for _ in 0..3 { expect announced(tab, () => tab.click("Undo")) == "Undone." }
  for _ in 0..2 { expect announced(tab, () => tab.click("Redo")) == "Redone." }
}
