// Make-up nights. Any order of preference can be passed in, since the rules are all kept here.
import ./agreement { Agreement, Moves }
import ./days { Night, Span }
import ./make_up_spec { adds_within, makes_up }
import ./pattern { Home }
import ./tally { is_even }
import ./timeline { Timeline, overnights_add_up }

// How many more nights the moves would give a child with parent A. It's negative for fewer.
pub fn shift(timeline: Timeline, moves: Moves, period: Span) -> Int {
  timeline.overnights_after(moves, :a, period) - timeline.overnights(:a, period)
}

// Whether a night with `giver` is free to be given back.
pub fn is_spare(timeline: Timeline, moves: Moves, night: Night, giver: Home, today: Night) -> Bool {
  entry = timeline.entries.get(night - timeline.first) else return false
  night > today
    and entry.layer == :pattern
    and not entry.is_spoken_for
    and entry.home == giver
    and not moves.has((timeline.child, night))
}

// Adds the first of the `preferred` nights that are spare, until every child's count for `period`
// is what it was. Returns none if there aren't enough.
pub fn restore(
  timelines: [Timeline],
  proposed: Moves,
  period: Span,
  today: Night,
  preferred: [Night],
) -> Moves? {
  require every i in 0..timelines.size {
    every j in 0..i { timelines[i].child != timelines[j].child }
  }

  claim if result is some(moves) { makes_up_in(timelines, proposed, moves, period, today) }

  var moves = proposed
  for at, timeline in timelines {
    // The children so far have been made up, and the rest haven't been touched.
    invariant every i in 0..at { restores_count(timelines[i], moves, period) }
    invariant every i in 0..at { adds_ordinary_nights(timelines[i], proposed, moves, today) }
    invariant every i in at..timelines.size { are_same_for(timelines[i].child, proposed, moves) }

    spec before = moves
    if not restore_child(timeline, edit moves, period, today, preferred) { return none }
    prove every i in 0..at { restores_count(timelines[i], moves, period) } by {
      other_children_do_not_count(timelines[i], before, moves, period)
    }
  }

  moves
}

fn restore_child(
  timeline: Timeline,
  edit moves: Moves,
  period: Span,
  today: Night,
  preferred: [Night],
) -> Bool {
  claim if result { restores_count(timeline, moves, period) }
  claim adds_ordinary_nights(timeline, old moves, moves, today)
  claim adds_within(period, old moves, moves)
  claim every other: Int {
    other == timeline.child or are_same_for(other, old moves, moves)
  }

  var owed = shift(timeline, moves, period)
  for night in preferred {
    invariant owed == shift(timeline, moves, period)

    invariant adds_ordinary_nights(timeline, old moves, moves, today)

    if owed == 0 { break }
    giver: Home = if owed > 0 { :a } else { :b }
    if period.has(night) and is_spare(timeline, moves, night, giver, today) {
      spec before = moves
      moves[(timeline.child, night)] = giver.other()
      owed += if giver == :a { -1 } else { 1 }
      proof count_differs_at(
        timeline.entries,
        night - timeline.first,
        it => period.has(it.night) and timeline.home_after(before, it) == :a,
        it => period.has(it.night) and timeline.home_after(moves, it) == :a,
      )
    }
  }

  proof overnights_add_up(timeline, moves, period)
  owed == 0
}

// The rest are steps in the proof. The search and stepping read timelines, so they claim
// `makes_up_in`, and `timelines_judge_truly` turns that into the promise, `makes_up`.

pub spec fn makes_up_in(
  timelines: [Timeline],
  proposed: Moves,
  moves: Moves,
  years: Span,
  today: Night,
) -> Bool {
  adds_within(years, proposed, moves) and every child in timelines {
    restores_count(child, moves, years) and adds_ordinary_nights(child, proposed, moves, today)
  }
}

pub spec fn restores_count(timeline: Timeline, moves: Moves, period: Span) -> Bool {
  timeline.overnights_after(moves, :a, period) == timeline.overnights(:a, period)
    and timeline.overnights_after(moves, :b, period) == timeline.overnights(:b, period)
}

// Whether `moves` keeps all that's `proposed` for a child, and adds only changes of home, on nights
// that are still to come and that no holiday or swap has decided or counts on.
pub spec fn adds_ordinary_nights(
  timeline: Timeline,
  proposed: Moves,
  moves: Moves,
  today: Night,
) -> Bool {
  every night: Night {
    moves.get((timeline.child, night)) == proposed.get((timeline.child, night))
      or (not proposed.has((timeline.child, night))
        and night > today
        and timeline.entries.get(night - timeline.first)?.layer == :pattern
        and timeline.entries.get(night - timeline.first)?.is_spoken_for == false
        and timeline.entries.get(night - timeline.first)?.home.other()
          == moves.get((timeline.child, night)))
  }
}

pub proof fn timelines_judge_truly(
  timelines: [Timeline],
  agreement: Agreement,
  proposed: Moves,
  moves: Moves,
  years: Span,
  today: Night,
) {
  require timeline.are_of(timelines, agreement, years)
  require makes_up_in(timelines, proposed, moves, years, today)
  claim makes_up(agreement, proposed, moves, years, today)

  counts_are_the_agreements(timelines, agreement, moves, years)
}

// Counts that are read from the timelines are the agreement's own.
pub proof fn counts_are_the_agreements(
  timelines: [Timeline],
  agreement: Agreement,
  moves: Moves,
  period: Span,
) {
  require timeline.are_of(timelines, agreement, period)
  claim every i, child in agreement.children {
    restores_count(timelines[i], moves, period) == is_even(agreement, moves, child, period)
      and (shift(timelines[i], moves, period) == 0) == is_even(agreement, moves, child, period)
  } by {
    tally.timelines_count_truly(timelines[i], agreement, child, moves, :a, period)
    tally.timelines_count_truly(timelines[i], agreement, child, moves, :b, period)
    overnights_add_up(timelines[i], moves, period)
  }
}

spec fn are_same_for(child: Int, these: Moves, those: Moves) -> Bool {
  every night: Night { these.get((child, night)) == those.get((child, night)) }
}

proof fn other_children_do_not_count(timeline: Timeline, these: Moves, those: Moves, period: Span) {
  require are_same_for(timeline.child, these, those)
  claim restores_count(timeline, these, period) == restores_count(timeline, those, period)

  prove every entry in timeline.entries {
    timeline.home_after(these, entry) == timeline.home_after(those, entry)
  }
}
