// Tries many sets of make-up nights near a proposal, and picks a few that are good in different
// ways.
import ./agreement { Agreement, Moves }
import ./days { Night, Span }
import ./impact { Block, Impact }
import ./make_up { makes_up_in }
import ./make_up_spec { are_years_of, makes_up }
import ./pattern { Home }
import ./tally { all_are_even, is_even }
import ./timeline { Timeline }

// Make-up nights are tried from each day that's this close to the proposal.
const search_days = 28

pub table Aim   | label: Str {
  like_for_like | "Same days of the week"
  few_handovers | "Few handovers"
  short_absence | "Short time away"
}

// `moves` has the proposal's nights too, while `added` has just the make-up nights.
pub data Suggestion { key aim: Aim, moves: Moves, added: List<Block>, impact: Impact }

// Whether the dates that are listed are just the changes that it has beyond the proposal's.
pub spec fn Suggestion.shows_its_nights(self, timelines: [Timeline], proposed: Moves) -> Bool {
  every name: Text {
    every night: Night {
      every to: Home {
        impact.has_night(@added, name, night, to) == any child in timelines {
          child.name == name
            and not proposed.has((child.child, night))
            and impact.takes_to(@moves, child, night, to)
        }
      }
    }
  }
}

pub fn Suggestion.new(
  aim: Aim,
  timelines: [Timeline],
  proposed: Moves,
  moves: Moves,
) -> Suggestion {
  claim result.aim == aim and identical(result.moves, moves)
  claim result.shows_its_nights(timelines, proposed)

  var added = moves
  added.retain((key, _) => not proposed.has(key))
  prove every child in timelines {
    every night: Night {
      every to: Home {
        impact.takes_to(added, child, night, to)
          == (not proposed.has((child.child, night)) and impact.takes_to(moves, child, night, to))
      }
    }
  }

  Suggestion {
    aim,
    moves,
    added: Impact(timelines, added).blocks,
    impact: Impact(timelines, moves),
  }
}

// The options keep the timelines that were searched, which are slow to work out again.
pub type Advice =
  | none_needed
  | none_found(searched: Span)
  | options(period: Span, suggestions: List<Suggestion>, timelines: List<Timeline>)

// Looks in the proposal's own years first, and goes on to a later one only if they have no room.
pub fn advise(agreement: Agreement, proposed: Moves, today: Night) -> Advice {
  // The promise: each suggestion restores the counts over the years that are named, and takes
  // nobody's holiday.
  claim if result is :options(years, suggestions, _) {
    are_years_of(proposed, years)
      and not suggestions.is_empty()
      and every it in suggestions { makes_up(agreement, proposed, it.moves, years, today) }
  }

  // None are needed just when no child's count would change, taking all the years together.
  claim (result is :none_needed) == all_are_even(agreement, proposed, days.all_years)

  // This one is only for the proof that Earlier and Later keep the promise too.
  claim result.holds_in_its_timelines(agreement, proposed, today)

  extent = impact.extent(proposed) else return :none_needed
  (first, last) = (days.year_of(extent.first), days.year_of(extent.last))
  latest = max(last, days.year_of(today))
  proof days.nights_have_known_years(today)
  furthest = min(latest + 1, days.last_year)
  for until in [last, latest, furthest] {
    period = days.whole_years(first, until)
    proof years_from_extent(agreement, proposed, extent, until)
    advice = advise_within(agreement, proposed, today, period, extent)
    proof advice.keeps_the_promise(agreement, proposed, today)
    if advice is not :none_found(_) { return advice }
  }

  :none_found(days.whole_years(first, furthest))
}

// From here on, the claims are only steps in the proof of those on `advise`.

spec fn Advice.holds_in_its_timelines(
  self,
  agreement: Agreement,
  proposed: Moves,
  today: Night,
) -> Bool {
  :options(years, suggestions, timelines) = self else return true
  timeline.are_of(timelines, agreement, years) and every it in suggestions {
    makes_up_in(timelines, proposed, it.moves, years, today)
      and it.shows_its_nights(timelines, proposed)
  }
}

proof fn Advice.keeps_the_promise(self, agreement: Agreement, proposed: Moves, today: Night) {
  require @holds_in_its_timelines(agreement, proposed, today)
  claim if self is :options(years, suggestions, _) {
    every it in suggestions { makes_up(agreement, proposed, it.moves, years, today) }
  }

  if self is :options(years, suggestions, timelines) {
    prove every it in suggestions { makes_up(agreement, proposed, it.moves, years, today) } by {
      make_up.timelines_judge_truly(timelines, agreement, proposed, it.moves, years, today)
    }
  }
}

proof fn years_from_extent(agreement: Agreement, proposed: Moves, extent: Span, until: Int) {
  require impact.extent(proposed) == extent
  require days.year_of(extent.last) <= until <= days.last_year

  spec first = days.year_of(extent.first)
  spec years = days.whole_years(first, until)
  claim are_years_of(proposed, years)
  claim all_are_even(agreement, proposed, years)
    == all_are_even(agreement, proposed, days.all_years)

  days.whole_years_hold_their_nights(first, until)
  prove every child in agreement.children {
    is_even(agreement, proposed, child, years)
      == is_even(agreement, proposed, child, days.all_years)
  } by {
    tally.any_years_will_do(agreement, proposed, child, years, days.all_years)
  }
}

fn advise_within(
  agreement: Agreement,
  proposed: Moves,
  today: Night,
  period: Span,
  extent: Span,
) -> Advice {
  claim (result is :none_needed) == all_are_even(agreement, proposed, period)
  claim if result is :options(years, suggestions, _) {
    years == period and not suggestions.is_empty()
  }

  claim result.holds_in_its_timelines(agreement, proposed, today)

  timelines = timeline.around(agreement, period)
  proof make_up.counts_are_the_agreements(timelines, agreement, proposed, period)
  if timelines.all(it => make_up.shift(it, proposed, period) == 0) { return :none_needed }
  found = candidates(timelines, proposed, period, today, extent)
  if found.is_empty() { return :none_found(period) }
  :options(period, pick(timelines, proposed, found, extent), timelines)
}

fn candidates(
  timelines: [Timeline],
  proposed: Moves,
  period: Span,
  today: Night,
  extent: Span,
) -> List<Moves> {
  claim every moves in result { makes_up_in(timelines, proposed, moves, period, today) }

  nights = spare_nights(timelines, proposed, period, today)
  nearest = nights.map(it => gap(it.night, extent)).min() else return []
  var found = List<Moves>()
  for start in nights {
    if gap(start.night, extent) > nearest + search_days { continue }
    moves = make_up.restore(timelines, proposed, period, today, in_order(nights, start.night))
      else continue
    if not found.has(moves) { found.push(moves) }
  }

  found
}

// A night that can be given back by this many of the children whose counts have changed.
data Spare { night: Night, children: Int }

fn spare_nights(timelines: [Timeline], proposed: Moves, period: Span, today: Night) -> List<Spare> {
  var counts = Map<Night, Int>()
  for child in timelines {
    shift = make_up.shift(child, proposed, period)
    if shift == 0 { continue }
    for night in period.nights() {
      if make_up.is_spare(child, proposed, night, if shift > 0 { :a } else { :b }, today) {
        counts.get_or_insert(night, 0) += 1
      }
    }
  }

  counts.map((night, children) => Spare { night, children })
}

// Nights that siblings can share come first. Then the order runs on from `start`, and lastly back.
fn in_order(nights: [Spare], start: Int) -> List<Night> {
  nights
    .sorted_by(it => (-it.children, it.night < start, (it.night - start).abs()))
    .map(it => it.night)
}

fn gap(night: Int, extent: Span) -> Int {
  min((night - extent.first).abs(), (night - extent.last).abs())
}

// What a set of moves would cost the family. Less is better for each of these.
data Costs { nights_apart: Int, unlike_nights: Int, handovers: Int, absence: Int, distance: Int }

fn Costs.new(timelines: [Timeline], moves: Moves, extent: Span) -> Costs {
  effect = Impact(timelines, moves)
  Costs {
    nights_apart: effect.nights_parted().size,
    unlike_nights: timelines.sum(child => unlike_nights(child, moves)),
    handovers: effect.extra_handovers,
    absence: effect.longest_stretch(),
    distance: moves.keys().sum(key => gap(key.1, extent)),
  }
}

// How far the moves are from trading each Monday for a Monday, each Tuesday for a Tuesday and so
// on.
fn unlike_nights(child: Timeline, moves: Moves) -> Int {
  var shifts = List.filled(7, 0)
  for key, home in moves {
    (id, night) = key
    if id == child.child and child.home(night) != home {
      shifts[Int(days.weekday_of(night))] += if home == :a { 1 } else { -1 }
    }
  }

  shifts.sum(shift => shift.abs())
}

// Keeping siblings together comes before any aim.
fn Costs.rank(self, aim: Aim) -> List<Int> {
  match aim {
    :like_for_like => [@nights_apart, @unlike_nights, @distance, @handovers]
    :few_handovers => [@nights_apart, @handovers, @absence, @distance]
    :short_absence => [@nights_apart, @absence, @handovers, @distance]
  }
}

fn pick(timelines: [Timeline], proposed: Moves, found: [Moves], extent: Span) -> List<Suggestion> {
  claim every suggestion in result {
    any moves in found { identical(suggestion.moves, moves) }
  }

  claim result.is_empty() == found.is_empty()
  claim every it in result { it.shows_its_nights(timelines, proposed) }

  costs = found.map(moves => Costs(timelines, moves, extent))
  var picked = List<Suggestion>()
  for aim in Aim.all {
    best = List.filled_by(found.size, i => i).min_by(i => costs[i].rank(aim)) else break
    moves = found[best]
    if aim == :like_for_like and costs[best].unlike_nights > 0 { continue }
    if picked.any(it => it.moves == moves) { continue }
    picked.push(Suggestion(aim, timelines, proposed, moves))
  }

  picked
}
