part of drafts

// Each choice leaves the booked figures as the one before it did.
proof fn kinds_leave_the_figures(booked: Vehicle, choices: [Choice]) {
  spec (opened, chosen) = (Draft.from(booked), after_choosing(booked, choices))
  claim chosen.size == opened.size
  claim if booked.trailer is not none { chosen.trailer_size == opened.trailer_size }

  if not choices.is_empty() { kinds_leave_the_figures(booked, choices[..choices.size - 1]) }
}
