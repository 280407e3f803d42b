// What the last change did, for screen readers.
pub var latest = ""
pub var count = 0

pub fn announce(text: Str) {
  @latest = text
  @count += 1
}
