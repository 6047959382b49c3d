// Overnights as a parent would count them, a night at a time from the agreement itself. Only proofs
// use this file, to say what the figures that are read from timelines mean.
import ./agreement { Agreement, Child, Moves, moved_to }
import ./days { Night, Span }
import ./pattern { Home }
import ./timeline { Timeline, covers, follows }

// Whether a child would sleep at this home if the moves were agreed.
pub spec fn sleeps_at(
  agreement: Agreement,
  moves: Moves,
  child: Child,
  home: Home,
  night: Int,
) -> Bool {
  day = days.Day.of(night) else return false
  (moved_to(moves, child.id, day) else agreement.place(child, day).home) == home
}

pub spec fn nights_with(
  agreement: Agreement,
  moves: Moves,
  child: Child,
  home: Home,
  period: Span,
) -> Int {
  range_list(period.first, period.last + 1)
    .count(night => sleeps_at(agreement, moves, child, home, night))
}

// Whether the moves leave a child as many nights with each parent as are agreed.
pub spec fn is_even(agreement: Agreement, moves: Moves, child: Child, period: Span) -> Bool {
  every home: Home {
    nights_with(agreement, moves, child, home, period)
      == nights_with(agreement, Moves(), child, home, period)
  }
}

pub spec fn all_are_even(agreement: Agreement, moves: Moves, period: Span) -> Bool {
  every child in agreement.children { is_even(agreement, moves, child, period) }
}

pub spec fn lie_within(moves: Moves, period: Span) -> Bool {
  every key, _ in moves { period.has(key.1) }
}

pub proof fn timelines_count_truly(
  timeline: Timeline,
  agreement: Agreement,
  child: Child,
  moves: Moves,
  home: Home,
  period: Span,
) {
  require timeline.child == child.id
    and follows(timeline, agreement, child)
    and covers(timeline, period)
  claim timeline.overnights_after(moves, home, period)
    == nights_with(agreement, moves, child, home, period)
  claim timeline.overnights(home, period) == nights_with(agreement, Moves(), child, home, period)

  prove every n in 0..=timeline.entries.size {
    timeline.entries[..n].count(
      it => period.has(it.night) and timeline.home_after(moves, it) == home
    )
      == range_list(period.first, min(timeline.first + n, period.last + 1))
        .count(night => sleeps_at(agreement, moves, child, home, night))
  }

  prove every n in 0..=timeline.entries.size {
    timeline.entries[..n].count(it => period.has(it.night) and it.home == home)
      == range_list(period.first, min(timeline.first + n, period.last + 1))
        .count(night => sleeps_at(agreement, Moves(), child, home, night))
  }
}

// It makes no difference which years are counted, so long as they hold all the moves.
pub proof fn any_years_will_do(
  agreement: Agreement,
  moves: Moves,
  child: Child,
  inner: Span,
  outer: Span,
) {
  require lie_within(moves, inner) and outer.first <= inner.first and inner.last <= outer.last
  claim is_even(agreement, moves, child, inner) == is_even(agreement, moves, child, outer)

  spec before = range_list(outer.first, inner.first)
  spec after = range_list(inner.last + 1, outer.last + 1)
  range_list_join(outer.first, inner.first, outer.last + 1)
  range_list_join(inner.first, inner.last + 1, outer.last + 1)
  prove every home: Home {
    nights_with(agreement, moves, child, home, outer)
        - nights_with(agreement, moves, child, home, inner)
      == nights_with(agreement, Moves(), child, home, outer)
        - nights_with(agreement, Moves(), child, home, inner)
  } by {
    count_same(
      before,
      it => sleeps_at(agreement, moves, child, home, it),
      it => sleeps_at(agreement, Moves(), child, home, it),
    )
    count_same(
      after,
      it => sleeps_at(agreement, moves, child, home, it),
      it => sleeps_at(agreement, Moves(), child, home, it),
    )
  }
}

// Once the moves are agreed, the agreed count is the one that was worked out for them.
pub proof fn agreeing_gives_the_count(
  was: Agreement,
  now: Agreement,
  moves: Moves,
  child: Child,
  period: Span,
) {
  require days.all_years.first <= period.first and period.last <= days.all_years.last
  require every night: Night {
    now.place(child, night).home
      == (moved_to(moves, child.id, night) else was.place(child, night).home)
  }

  claim every home: Home {
    nights_with(now, Moves(), child, home, period) == nights_with(was, moves, child, home, period)
  } by {
    count_same(
      range_list(period.first, period.last + 1),
      it => sleeps_at(now, Moves(), child, home, it),
      it => sleeps_at(was, moves, child, home, it),
    )
  }
}
