// The two kinds of edit that a handler may hand to the saved plan. The claims here are proved for
// each closure that the page passes, including any that's added later.
import ./agreement { Agreement }
import ./plan { Plan }

// Work on the proposals leaves all that's agreed as it was.
pub fn of_proposals<R: Owned>(edit family: Plan, make_change: pure fn(edit Plan) -> R) -> R {
  claim identical(family.agreement, (old family).agreement)
  claim if (old family).has_sound_ids() { family.has_sound_ids() }
  claim if (old family).is_readable() { family.is_readable() }

  make_change(edit family)
}

// Work on the names, patterns and holidays can't agree, reopen or change a swap or a proposal. It's
// worked out from the agreement that was `seen`, so it mustn't be laid over any other.
pub fn of_setup(edit family: Plan, seen: Agreement, make_change: pure fn(edit Plan)) -> Bool {
  claim result == ((old family).agreement == seen)
  claim if (old family).agreement != seen { identical(family, old family) }
  claim identical(family.agreement.swaps, (old family).agreement.swaps)
  claim identical(family.proposals, (old family).proposals)
  claim if (old family).has_sound_ids() { family.has_sound_ids() }
  claim if (old family).is_readable() { family.is_readable() }

  if family.agreement != seen { return false }
  make_change(edit family)
  true
}
