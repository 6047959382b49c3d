// All that the parents are shown about a proposal, whichever year is on the screen.
import time
import ./agreement { Agreement, Moves }
import ./days { Span }
import ./groups { gather }
import ./impact { Impact }
import ./pattern
import ./summary_spec { touches }
import ./tally
import ./timeline { Overnights, Timeline }

// Children whose numbers are the same share one Count.
pub data Count { year: Int, before: Overnights, after: Overnights, children: List<Text> }

pub data Review { impact: Impact, counts: List<Count>, searched: Span, children: List<Text> }

// Returns none if the moves would change nothing.
pub fn of(agreement: Agreement, moves: Moves) -> Review? {
  claim (result is none) == summary_spec.changes_nothing(agreement, moves)
  claim if result is some(review) {
    summary_spec.lists_the_nights(review.impact.blocks, agreement, moves)
  }

  claim if result is some(review) {
    summary_spec.lists_the_handovers(review.impact.added, agreement, moves, Moves())
      and summary_spec.lists_the_handovers(review.impact.removed, agreement, Moves(), moves)
  }

  claim if result is some(review) {
    summary_spec.lists_the_counts(review.counts, agreement, moves)
  }

  claim if result is some(review) {
    summary_spec.lists_the_collections(review.impact.collections, agreement, moves)
  }

  claim if result is some(review) {
    summary_spec.lists_the_siblings(review.impact.parted, agreement, Moves(), moves)
      and summary_spec.lists_the_siblings(review.impact.reunited, agreement, moves, Moves())
      and review.children == agreement.children.map(it => it.name)
  }

  extent = try impact.extent(moves)
  period = days.whole_years(days.year_of(extent.first), days.year_of(extent.last))
  timelines = timeline.around(agreement, period)
  effect = Impact(timelines, moves)
  proof summary_spec.blocks_list_the_nights(effect.blocks, timelines, agreement, moves, period)
  proof summary_spec.impact_lists_the_handovers(effect, timelines, agreement, moves, period)
  proof summary_spec.impact_lists_the_collections(effect, timelines, agreement, moves, period)
  proof summary_spec.impact_lists_the_siblings(effect, timelines, agreement, moves, period)
  if effect.blocks.is_empty() { return none }

  found = counts(timelines, moves)
  proof counts_are_true(found, timelines, agreement, moves, period)
  Review {
    impact: effect,
    counts: found,
    searched: timelines[0].span(),
    children: agreement.children.map(it => it.name),
  }
}

// A child's overnights in one year, as they're agreed and as they would be.
data Figures { year: Int, before: Overnights, after: Overnights }

spec fn Count.figures(self) -> Figures { Figures { year: @year, before: @before, after: @after } }

fn Figures.new(child: Timeline, moves: Moves, year: Int) -> Figures {
  claim result.year == year and is_read_from(result, child, moves)

  whole = days.whole_year(year)
  Figures { year, before: Overnights(child, whole), after: Overnights.after(child, moves, whole) }
}

fn counts(timelines: [Timeline], moves: Moves) -> List<Count> {
  claim has_the_counts(result, timelines, moves)

  named = figures_of_all(timelines, moves, years_of(moves))
  found = gather(named)
    .map(((it, children)) => Count { year: it.year, before: it.before, after: it.after, children })
  prove every it in named {
    any count in found {
      identical(count.figures(), it.0) and count.children.has(it.1)
    }
  }

  prove every key, _ in moves {
    every child in timelines {
      any it in named {
        it.0.year == days.year_of(key.1) and it.1 == child.name and is_read_from(it.0, child, moves)
      }
    }
  }

  found
}

fn figures_of_all(timelines: [Timeline], moves: Moves, years: [Int]) -> List<(Figures, Text)> {
  claim every it in result {
    years.has(it.0.year)
      and any child in timelines { child.name == it.1 and is_read_from(it.0, child, moves) }
  }

  claim every year in years {
    every child in timelines {
      any it in result {
        it.0.year == year and it.1 == child.name and is_read_from(it.0, child, moves)
      }
    }
  }

  years.flat_map(year => timelines.map(child => (Figures(child, moves, year), child.name)))
}

fn years_of(moves: Moves) -> List<Int> {
  claim every year in result { touches(moves, year) }
  claim every key, _ in moves { result.has(days.year_of(key.1)) }

  var years = List<Int>()
  for key, _ in moves {
    year = days.year_of(key.1)
    if not years.has(year) { years.push(year) }
  }

  years.sorted()
}

spec fn is_read_from(figures: Figures, timeline: Timeline, moves: Moves) -> Bool {
  year = time.Year.of(figures.year) else return false
  whole = days.whole_year(year)
  figures.before.a == timeline.overnights(:a, whole)
    and figures.before.b == timeline.overnights(:b, whole)
    and figures.after.a == timeline.overnights_after(moves, :a, whole)
    and figures.after.b == timeline.overnights_after(moves, :b, whole)
}

spec fn has_the_counts(found: [Count], timelines: [Timeline], moves: Moves) -> Bool {
  (every count in found {
    touches(moves, count.year) and not count.children.is_empty() and every name in count.children {
      any child in timelines {
        child.name == name and is_read_from(count.figures(), child, moves)
      }
    }
  })
    and every key, _ in moves {
      every child in timelines {
        any count in found {
          count.year == days.year_of(key.1)
            and count.children.has(child.name)
            and is_read_from(count.figures(), child, moves)
        }
      }
    }
}

proof fn counts_are_true(
  found: [Count],
  timelines: [Timeline],
  agreement: Agreement,
  moves: Moves,
  period: Span,
) {
  require timeline.are_of(timelines, agreement, period) and has_the_counts(found, timelines, moves)
  require every key, _ in moves {
    period.first <= days.whole_year(days.year_of(key.1)).first
      and days.whole_year(days.year_of(key.1)).last <= period.last
  }

  claim summary_spec.lists_the_counts(found, agreement, moves)

  prove every count in found {
    every i, child in agreement.children {
      is_read_from(count.figures(), timelines[i], moves)
        == summary_spec.is_true_of(count, agreement, moves, child)
    }
  } by {
    tally.timelines_count_truly(
      timelines[i],
      agreement,
      child,
      moves,
      :a,
      days.whole_year(count.year),
    )
    tally.timelines_count_truly(
      timelines[i],
      agreement,
      child,
      moves,
      :b,
      days.whole_year(count.year),
    )
  }
}
