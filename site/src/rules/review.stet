// All that the parents are shown about a proposal, whichever year is on the screen.
import ./agreement { Agreement, Moves }
import ./changes
import ./days { Span }
import ./impact { Impact }
import ./pattern { Home }
import ./timeline

pub data Overnights { a: Int, b: Int }

pub fn Overnights.of(self, home: Home) -> Int {
  if home == :a { @a } else { @b }
}

// Children whose numbers are the same share one Count.
pub data Count { year: Int, before: Overnights, after: Overnights, children: List<Text> }

pub data Review { impact: Impact, counts: List<Count>, searched: Span }

// Returns none if the moves would change nothing.
pub fn of(agreement: Agreement, moves: Moves) -> Review? {
  claim (result is none) == changes.changes_nothing(agreement, moves)
  claim if result is some(review) {
    changes.lists_the_nights(review.impact.blocks, agreement, moves)
  }

  claim if result is some(review) {
    changes.lists_the_handovers(review.impact.added, agreement, moves, Moves())
      and changes.lists_the_handovers(review.impact.removed, agreement, Moves(), moves)
  }

  extent = try impact.extent(moves)
  years = Set.of(moves.keys().map(key => days.year_of(key.1)).sorted())
  period = days.whole_years(days.year_of(extent.first), days.year_of(extent.last))
  timelines = timeline.around(agreement, period)
  proof days.years_hold_a_span(extent)
  effect = Impact(timelines, moves)
  proof changes.blocks_list_the_nights(effect.blocks, timelines, agreement, moves, period)
  proof changes.impact_lists_the_handovers(effect, timelines, agreement, moves, period)
  if effect.blocks.is_empty() { return none }

  var groups = Map<(Int, Overnights, Overnights), List<Text>>()
  for year in years {
    whole = days.whole_year(year)
    for child in timelines {
      before = Overnights { a: child.overnights(:a, whole), b: child.overnights(:b, whole) }
      after = Overnights {
        a: child.overnights_after(moves, :a, whole),
        b: child.overnights_after(moves, :b, whole),
      }

      groups.get_or_insert((year, before, after), []).push(child.name)
    }
  }

  counts =
    groups.map((key, children) => Count { year: key.0, before: key.1, after: key.2, children })
  Review { impact: effect, counts, searched: timelines[0].span() }
}
