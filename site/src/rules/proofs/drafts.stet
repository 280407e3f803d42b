part of drafts

// A choice from one of the slip's two lists of kinds. Only the proofs here use it.
pub type Choice = vehicle(Kind) | towing(TrailerKind?)

spec fn after_choosing(booked: Vehicle, choices: [Choice]) -> Draft {
  latest = choices.last() else return Draft.from(booked)
  var draft = after_choosing(booked, choices[..choices.size - 1])
  match latest {
    :vehicle(kind) => draft.set_kind(kind)
    :towing(kind) => draft.set_trailer_kind(kind)
  }

  draft
}

// Whatever kinds are chosen in an amendment, and in whatever order, it saves the booked sizes.
pub proof fn kinds_keep_the_booked_sizes(booked: Vehicle, choices: [Choice]) {
  claim if after_choosing(booked, choices).vehicle() is some(saved) {
    (saved.length, saved.height) == (booked.length, booked.height)
      and if booked.trailer is some(before) and saved.trailer is some(after) {
        (after.length, after.height) == (before.length, before.height)
      }
  }

  kinds_leave_the_figures(booked, choices)
}

// Each choice leaves the booked figures as the one before it did.
proof fn kinds_leave_the_figures(booked: Vehicle, choices: [Choice]) {
  spec (opened, chosen) = (Draft.from(booked), after_choosing(booked, choices))
  claim chosen.size == opened.size
  claim if booked.trailer is not none { chosen.trailer_size == opened.trailer_size }

  if not choices.is_empty() { kinds_leave_the_figures(booked, choices[..choices.size - 1]) }
}
