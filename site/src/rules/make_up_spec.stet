// What the parents are promised about make-up nights, said from the agreement itself. It's claimed
// by `suggestions.advise`, and by promises.stet after any steps. Only proofs use this file.
import ./agreement { Agreement, Child, Moves }
import ./days { Night, Span }
import ./tally { is_even, lie_within }

// Whether `moves` is the proposal with make-up nights, all within `years`, that restore each
// child's count there.
pub spec fn makes_up(
  agreement: Agreement,
  proposed: Moves,
  moves: Moves,
  years: Span,
  today: Night,
) -> Bool {
  adds_within(years, proposed, moves) and every child in agreement.children {
    is_even(agreement, moves, child, years)
      and spares_holidays(agreement, child, proposed, moves, today)
  }
}

// Whether `moves` keeps all that's `proposed`, and adds nothing outside the period.
pub spec fn adds_within(period: Span, proposed: Moves, moves: Moves) -> Bool {
  (every key, home in proposed { moves.get(key) == home })
    and every key, _ in moves { proposed.has(key) or period.has(key.1) }
}

// Whether a child's added nights are all still to come, and decided by the pattern. Whatever the
// layers say, none is a night that a holiday gives to either parent.
spec fn spares_holidays(
  agreement: Agreement,
  child: Child,
  proposed: Moves,
  moves: Moves,
  today: Night,
) -> Bool {
  every night: Night {
    if moves.has((child.id, night)) and not proposed.has((child.id, night)) {
      night > today
        and agreement.place(child, night).layer == :pattern
        and not agreement.is_spoken_for(child.id, night)
        and every holiday in agreement.holidays { holiday.home(child.id, night) is none }
    }
  }
}

// Whether these are whole years, which begin with the proposal's first and hold all its nights.
pub spec fn are_years_of(proposed: Moves, years: Span) -> Bool {
  years == days.whole_years(days.year_of(years.first), days.year_of(years.last))
    and (any key, _ in proposed { days.year_of(key.1) == days.year_of(years.first) })
    and lie_within(proposed, years)
    and days.all_years.first <= years.first
    and years.last <= days.all_years.last
}
