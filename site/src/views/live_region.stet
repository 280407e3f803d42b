// Text that screen readers read out whenever `turn` goes up or down by one. They only notice text
// that has changed, so two regions take turns, and even the same words are new to the next one.
pub view LiveRegion(turn: Int, children: view()) {
  for side in 0..2 {
    <span role="status">
      if turn % 2 == side { children() }
    </span>
  }
}
