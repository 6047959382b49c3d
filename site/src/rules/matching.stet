// Whether two copies of the agreement match. This mustn't use `differences.Comparison`, since a
// test checks one against the other.
import ./agreement {
  Agreement, Child, LaterPatterns, Moves, Swap, laid_over, latest_move, moved_to,
}
import ./days { Night }
import ./ids

// Whether two parents' copies say the same, whenever and in whatever order each was written down.
pub fn have_same_terms(this: Agreement, that: Agreement) -> Bool {
  (ours, theirs) = ids.aligned(this, that)
  ours.parents == theirs.parents
    and ours.children.size == theirs.children.size
    and ours.children.all(child => theirs.children.any(it => children_match(it, child)))
    and ours.holidays == theirs.holidays
    and swapped_nights(ours.swaps) == swapped_nights(theirs.swaps)
}

fn children_match(this: Child, that: Child) -> Bool {
  this.id == that.id
    and this.goes_to_school == that.goes_to_school
    and have_same_patterns(this, that)
}

pub fn have_same_patterns(this: Child, that: Child) -> Bool {
  this.pattern.is_same_as(that.pattern) and firsts_that_differ(this.later, that.later).is_empty()
}

// The nights on which only one of the two begins a pattern, or they begin different ones, in order.
pub fn firsts_that_differ(these: LaterPatterns, those: LaterPatterns) -> List<Night> {
  claim every first: Night {
    result.has(first)
      == if these.get(first) is some(this) {
        not (those.get(first) is some(that) and this.is_same_as(that))
      } else {
        those.has(first)
      }
  }

  changed =
    these.keys().filter(first => not those.has(first) or not these[first].is_same_as(those[first]))
  (changed + those.keys().filter(first => not these.has(first))).sorted()
}

pub fn swapped_nights(swaps: [Swap]) -> Moves {
  claim every child: Int {
    every night: Night {
      moved_to(result, child, night) == latest_move(swaps, child, night)
    }
  }

  var nights = Moves()
  for at, swap in swaps {
    invariant every child: Int {
      every night: Night {
        moved_to(nights, child, night) == latest_move(swaps[..at], child, night)
      }
    }

    nights = laid_over(nights, swap.moves)
  }

  nights
}
