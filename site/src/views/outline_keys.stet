// The keys that move the chosen vehicle, unless they're part of a name that's being typed.
import browser
import ../book
import ../bookmark
import ../rules/moves { Direction }

// The tree goes to the line whose name is typed, and begins a new name after this long.
const pause = 750ms

// This runs for as long as a name is being typed, which the tree doesn't tell.
action typing_a_name() {
  restart if running

  await sleep(pause)
}

table direction_for(key: Str, has_shift: Bool) -> Direction? {
  "ArrowUp"    | true => :forward
  "ArrowDown"  | true => :aft
  "ArrowLeft"  | true => :across(-1)
  "ArrowRight" | true => :across(1)
  "1"          | _    => :send(:aboard(:port))
  "2"          | _    => :send(:aboard(:middle))
  "3"          | _    => :send(:aboard(:starboard))
  "0"          | _    => :send(:quay)
  _            | _    => none
}

fn is_part_of_a_name(key: browser.KeyboardEvent) -> Bool {
  // Ctrl with Alt is how some keyboards type a letter.
  if key.meta_key or (key.ctrl_key and not key.alt_key) { return false }

  is_character = key.key.char_count() == 1
  if typing_a_name.running { return is_character or key.key is "Backspace" | "Dead" }
  is_character and key.key != " " and direction_for(key.key, key.shift_key) is none
}

fn chooses_a_line(key: Str) -> Bool {
  key.starts_with("Arrow") or key is "Home" | "End" | "PageUp" | "PageDown" | "Enter"
}

fn press(key: browser.KeyboardEvent) {
  if is_part_of_a_name(key) {
    // On a line's button, a space would open the menu, which would get the rest of the name.
    if key.key == " " and key.target?.as<HTMLButtonElement>() is not none { key.prevent_default() }
    return typing_a_name()
  }

  if chooses_a_line(key.key) { typing_a_name.stop() }

  // These chords are the browser's. Alt with Shift is how the tree moves a line, so it's taken
  // over.
  if key.ctrl_key or key.meta_key or (key.alt_key and not key.shift_key) { return }
  direction = direction_for(key.key, key.shift_key) else return
  key.prevent_default()
  key.stop_propagation()
  if bookmark.chosen is some(booking) {
    book.make_move(moves.for_direction(book.plan, booking, direction))
  }
}

// The tree's own keys can't take a line from one branch into the next, so these are heard first.
pub fn listen(outline: HTMLElement) {
  outline.on_keydown(key => press(key), capture: true)
  outline.on_pointerdown(_ => typing_a_name.stop(), capture: true)
}

pub fn take_focus() {
  typing_a_name.stop()
  Window.focus_match("[role=tree]", 0)
}
