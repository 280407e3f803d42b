// How to work the book, and who to ask when stuck.
import icons { Icon }
import ../book

pub view Advice() {
  <div class="advice">
    <p>
      <b>"Drag a vehicle,"</b>
      " in the outline or on the deck. Whoever gets off first should be nearest the bow."
    </p>
    <p class="keys">
      "Or click its line. "
      <kbd>"Shift"</kbd>
      " and an arrow moves it, "
      <kbd>"1"</kbd> " "
      <kbd>"2"</kbd>
      " " <kbd>"3"</kbd> " send it to a lane, and " <kbd>"0"</kbd> " to the quay."
    </p>
    <p class="touch">"Rest a finger on it to lift it, or tap its line for a menu."</p>
    <button
      data-tip="She sorts all who are still to board, and you can undo it."
      disabled={book.plan.bookings.is_empty()}
      on.click={book.ask_the_skipper()}
    >
      <Icon name={icons.ship_wheel}/>"Ask the skipper"
    </button>
  </div>
}
