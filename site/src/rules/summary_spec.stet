// The summary's specification: what agreeing to some moves would change, said from the agreement
// itself, and what it means to list just that. Only proofs use this file.
import time
import ./agreement { Agreement, Child, Moves }
import ./days { Span }
import ./handover { Handover, Trip, has_trip }
import ./impact {
  Block, Collection, Impact, Siblings, changes_trip, has_collection, has_night, takes_to,
}
import ./pattern { Home }
import ./review { Count }
import ./tally { lie_within, nights_with, sleeps_at }
import ./timeline { Timeline, has_room_around }

pub spec fn would_move(
  agreement: Agreement,
  moves: Moves,
  child: Child,
  night: Int,
  to: Home,
) -> Bool {
  sleeps_at(agreement, Moves(), child, to.other(), night)
    and sleeps_at(agreement, moves, child, to, night)
}

pub spec fn changes_nothing(agreement: Agreement, moves: Moves) -> Bool {
  every child in agreement.children {
    every night: Int {
      every to: Home { not would_move(agreement, moves, child, night, to) }
    }
  }
}

pub spec fn lists_the_nights(blocks: [Block], agreement: Agreement, moves: Moves) -> Bool {
  (every block in blocks { not block.children.is_empty() }) and every name: Text {
    every night: Int {
      every to: Home {
        has_night(blocks, name, night, to) == any child in agreement.children {
          child.name == name and would_move(agreement, moves, child, night, to)
        }
      }
    }
  }
}

spec fn has_school(agreement: Agreement, child: Child, day: Int) -> Bool {
  days.Day.of(day) is some(known) and agreement.is_school_day(child, known)
}

// Whoever has the night collects from school that day.
pub spec fn lists_the_collections(
  collections: [Collection],
  agreement: Agreement,
  moves: Moves,
) -> Bool {
  every name: Text {
    every day: Int {
      every by: Home {
        has_collection(collections, name, day, by) == any child in agreement.children {
          child.name == name
            and has_school(agreement, child, day)
            and would_move(agreement, moves, child, day, by)
        }
      }
    }
  }
}

// Whether a child would make this trip if the moves were agreed.
spec fn travels(agreement: Agreement, moves: Moves, child: Child, trip: Trip) -> Bool {
  day = days.Day.of(trip.day) else return false
  sleeps_at(agreement, moves, child, trip.to.other(), day - 1)
    and sleeps_at(agreement, moves, child, trip.to, day)
    and agreement.is_school_day(child, day) == trip.is_at_school
}

spec fn travels_only_with(
  these: Moves,
  those: Moves,
  agreement: Agreement,
  child: Child,
  trip: Trip,
) -> Bool {
  travels(agreement, these, child, trip) and not travels(agreement, those, child, trip)
}

// Whether the handovers are just those that there would be with `these` moves and not with `those`.
pub spec fn lists_the_handovers(
  handovers: [Handover],
  agreement: Agreement,
  these: Moves,
  those: Moves,
) -> Bool {
  (every it in handovers { not it.children.is_empty() }) and every name: Text {
    every trip: Trip {
      has_trip(handovers, name, trip) == any child in agreement.children {
        child.name == name and travels_only_with(these, those, agreement, child, trip)
      }
    }
  }
}

spec fn share_a_home(
  agreement: Agreement,
  moves: Moves,
  one: Child,
  other: Child,
  night: Int,
) -> Bool {
  sleeps_at(agreement, moves, one, :a, night) == sleeps_at(agreement, moves, other, :a, night)
}

// Whether each two children are listed for just the nights on which they'd share a home with
// `these` moves and not with `those`.
pub spec fn lists_the_siblings(
  found: [Siblings],
  agreement: Agreement,
  these: Moves,
  those: Moves,
) -> Bool {
  children = agreement.children
  every i: Int {
    every j: Int {
      every night: Int {
        impact.has_siblings(found, i, j, night)
          == (0 <= i < j < children.size
            and share_a_home(agreement, these, children[i], children[j], night)
            and not share_a_home(agreement, those, children[i], children[j], night))
      }
    }
  }
}

pub spec fn touches(moves: Moves, year: Int) -> Bool {
  any key, _ in moves { days.year_of(key.1) == year }
}

pub spec fn is_true_of(count: Count, agreement: Agreement, moves: Moves, child: Child) -> Bool {
  year = time.Year.of(count.year) else return false
  whole = days.whole_year(year)
  count.before.a == nights_with(agreement, Moves(), child, :a, whole)
    and count.before.b == nights_with(agreement, Moves(), child, :b, whole)
    and count.after.a == nights_with(agreement, moves, child, :a, whole)
    and count.after.b == nights_with(agreement, moves, child, :b, whole)
}

// Whether each count is right, and each child has one for each year that the moves touch.
pub spec fn lists_the_counts(counts: [Count], agreement: Agreement, moves: Moves) -> Bool {
  (every count in counts {
    touches(moves, count.year) and not count.children.is_empty() and every name in count.children {
      any child in agreement.children {
        child.name == name and is_true_of(count, agreement, moves, child)
      }
    }
  })
    and every key, _ in moves {
      every child in agreement.children {
        any count in counts {
          count.year == days.year_of(key.1)
            and count.children.has(child.name)
            and is_true_of(count, agreement, moves, child)
        }
      }
    }
}

proof fn timelines_show_the_moves(
  timelines: [Timeline],
  agreement: Agreement,
  moves: Moves,
  period: Span,
) {
  require timeline.are_of(timelines, agreement, period) and lie_within(moves, period)
  claim every i, child in agreement.children {
    every night: Int {
      every to: Home {
        takes_to(moves, timelines[i], night, to) == would_move(agreement, moves, child, night, to)
      }
    }
  }
}

pub proof fn blocks_list_the_nights(
  blocks: [Block],
  timelines: [Timeline],
  agreement: Agreement,
  moves: Moves,
  period: Span,
) {
  require timeline.are_of(timelines, agreement, period) and lie_within(moves, period)
  require impact.has_the_nights(blocks, timelines, moves)
  claim lists_the_nights(blocks, agreement, moves)
  claim blocks.is_empty() == changes_nothing(agreement, moves)

  timelines_show_the_moves(timelines, agreement, moves, period)
  prove lists_the_nights(blocks, agreement, moves)
  if blocks.first() is some(block) {
    prove has_night(blocks, block.children[0], block.span.first, block.to)
  } else {
    prove every child in agreement.children {
      every night: Int {
        every to: Home { not has_night(blocks, child.name, night, to) }
      }
    }
  }
}

pub proof fn impact_lists_the_collections(
  effect: Impact,
  timelines: [Timeline],
  agreement: Agreement,
  moves: Moves,
  period: Span,
) {
  require timeline.are_of(timelines, agreement, period) and lie_within(moves, period)
  require impact.has_the_collections(effect.collections, timelines, moves)
  claim lists_the_collections(effect.collections, agreement, moves)

  timelines_show_the_moves(timelines, agreement, moves, period)
}

pub proof fn impact_lists_the_handovers(
  effect: Impact,
  timelines: [Timeline],
  agreement: Agreement,
  moves: Moves,
  period: Span,
) {
  require timeline.are_of(timelines, agreement, period) and lie_within(moves, period)
  require every it in timelines { has_room_around(it, period) }
  require impact.has_the_trips(effect.added, true, timelines, moves)
  require impact.has_the_trips(effect.removed, false, timelines, moves)
  claim lists_the_handovers(effect.added, agreement, moves, Moves())
  claim lists_the_handovers(effect.removed, agreement, Moves(), moves)

  prove every i, child in agreement.children {
    every trip: Trip {
      changes_trip(moves, timelines[i], trip, true)
        == travels_only_with(moves, Moves(), agreement, child, trip)
    }
  }

  prove every i, child in agreement.children {
    every trip: Trip {
      changes_trip(moves, timelines[i], trip, false)
        == travels_only_with(Moves(), moves, agreement, child, trip)
    }
  }
}

pub proof fn impact_lists_the_siblings(
  effect: Impact,
  timelines: [Timeline],
  agreement: Agreement,
  moves: Moves,
  period: Span,
) {
  require timeline.are_of(timelines, agreement, period) and lie_within(moves, period)
  require impact.has_the_siblings(effect.parted, true, timelines, moves)
  require impact.has_the_siblings(effect.reunited, false, timelines, moves)
  claim lists_the_siblings(effect.parted, agreement, Moves(), moves)
  claim lists_the_siblings(effect.reunited, agreement, moves, Moves())

  prove every i, one in agreement.children {
    every j, other in agreement.children {
      every night: Int {
        every are_parted: Bool {
          impact.changes_siblings(moves, timelines[i], timelines[j], night, are_parted)
            == (share_a_home(agreement, Moves(), one, other, night) == are_parted
              and share_a_home(agreement, moves, one, other, night) != are_parted)
        }
      }
    }
  }
}
