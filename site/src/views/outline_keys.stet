// The keys that move the chosen vehicle.
import browser
import ../book
import ../bookmark
import ../rules/moves { Step }

table step_for(key: Str, has_shift: Bool) -> Step? {
  "ArrowUp"    | true => :forward
  "ArrowDown"  | true => :aft
  "ArrowLeft"  | true => :across(-1)
  "ArrowRight" | true => :across(1)
  "1"          | _    => :send(:aboard(:port))
  "2"          | _    => :send(:aboard(:middle))
  "3"          | _    => :send(:aboard(:starboard))
  "0"          | _    => :send(:quay)
  _            | _    => none
}

fn press(key: browser.KeyboardEvent) {
  // These chords are the browser's. Alt with Shift is how the tree moves a line, so it's taken
  // over.
  if key.ctrl_key or key.meta_key or (key.alt_key and not key.shift_key) { return }
  step = step_for(key.key, key.shift_key) else return
  key.prevent_default()
  key.stop_propagation()
  if bookmark.chosen is some(booking) { book.make_move(moves.for_step(book.plan, booking, step)) }
}

// The tree's own keys can't take a line from one branch into the next, so these are heard first.
pub fn listen(outline: HTMLElement) { outline.on_keydown(key => press(key), capture: true) }

pub fn take_focus() { Window.focus_match("[role=tree]", 0) }
