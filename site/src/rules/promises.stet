// What the parents can count on after several steps in a row. Each function takes the steps that
// the page would, and claims how things then stand. Nothing calls them.
import ./agreement { Agreement, Child, Moves }
import ./days { Night, Span }
import ./make_up
import ./make_up_spec { are_years_of, makes_up }
import ./pattern { Home }
import ./plan { Plan }
import ./reopening
import ./stepping { Direction, Steps }
import ./stroke { Stroke }
import ./suggestions
import ./tally { nights_with, sleeps_at }

// A swap that was agreed by mistake can be reopened, and leaves no trace in what's agreed.
pub fn reopening_undoes_agreeing(family: Plan, id: Int, today: Night) -> ProofOnly<Bool> {
  claim if every swap in family.agreement.swaps { swap.id != id } { result }

  var changed = copy family
  changed.agree(id, today)
  changed.reopen(id)
  proof_only(identical(changed.agreement, family.agreement))
}

// And it comes back with all the nights that were proposed.
pub fn reopening_brings_back_the_proposal(family: Plan, id: Int, today: Night) -> ProofOnly<Bool> {
  claim if every swap in family.agreement.swaps { swap.id != id } { result }

  proposed = family.proposals.first_where(it => it.id == id)?.moves else return proof_only(true)
  var changed = copy family
  changed.agree(id, today)
  changed.reopen(id)
  reopened = changed.proposals.last()?.moves else Moves()
  proof_only(every key: (Int, Night) { reopened.get(key) == proposed.get(key) })
}

// The question before reopening is a summary of `moves_back`. Those are just the nights that move.
pub fn reopening_does_what_was_shown(family: Plan, id: Int) -> ProofOnly<Bool> {
  claim if family.agreement.children.all_distinct(it => it.id) { result }

  was = family.agreement
  at = was.swaps.find_where(it => it.id == id) else return proof_only(true)
  back = reopening.moves_back(was, at)
  var changed = copy family
  changed.reopen(id)
  proof_only(
    every child in was.children {
      every night: Night {
        changed.agreement.place(child, night).home
          == (back.get((child.id, night)) else was.place(child, night).home)
      }
    }
  )
}

// The years that the page names, and the nights that Add would give the proposal after any steps.
// With no steps, those are the suggestion's own.
fn offered(
  agreed: Agreement,
  proposed: Moves,
  today: Night,
  choice: Int,
  steps: Steps,
) -> (Span, Moves)? {
  claim if result is some((years, moves)) {
    are_years_of(proposed, years) and makes_up(agreed, proposed, moves, years, today)
  }

  claim if steps.is_empty()
      and suggestions.advise(agreed, proposed, today) is :options(_, firsts, _) {
    identical(result?.1, firsts.get(choice)?.moves)
  }

  advice = suggestions.advise(agreed, proposed, today)
  :options(years, _, timelines) = advice else return none
  moves = try stepping.options(advice, proposed, today, steps).get(choice)?.shown.moves
  proof make_up.timelines_judge_truly(timelines, agreed, proposed, moves, years, today)
  (years, moves)
}

// Wherever a suggestion has been stepped to, Add adds just the nights that it lists, and those are
// its first ones moved together by whole weeks.
pub fn adding_does_what_was_shown(
  agreed: Agreement,
  proposed: Moves,
  today: Night,
  choice: Int,
  steps: Steps,
) -> ProofOnly<Bool> {
  claim result

  advice = suggestions.advise(agreed, proposed, today)
  :options(_, firsts, timelines) = advice else return proof_only(true)
  first = firsts.get(choice) else return proof_only(true)
  option =
    stepping.options(advice, proposed, today, steps).get(choice) else return proof_only(false)
  proof_only(
    option.shown.shows_its_nights(timelines, proposed)
      and stepping.are_moved(proposed, first.moves, option.weeks, option.shown.moves)
  )
}

// After a step either way, the other button brings back the same dates.
pub fn stepping_back_undoes_a_step(
  agreed: Agreement,
  proposed: Moves,
  today: Night,
  choice: Int,
  steps: Steps,
  there: Direction,
  back: Direction,
) -> ProofOnly<Bool> {
  claim if there != back { result }

  advice = suggestions.advise(agreed, proposed, today)
  before = stepping.options(advice, proposed, today, steps).get(choice) else return proof_only(true)
  if before.next(there) is none { return proof_only(true) }

  var taken = steps
  before.step(there, edit taken)
  between = stepping.options(advice, proposed, today, taken)[choice]
  prove between.weeks == before.next(there)
  prove there == back or between.next(back) == before.weeks
  between.step(back, edit taken)
  after = stepping.options(advice, proposed, today, taken)[choice]
  prove there == back or after.weeks == before.weeks
  proof_only(between.weeks == before.next(there) and identical(after, before))
}

// Adding any suggestion to a proposal, and agreeing to it, leaves the agreed counts as they were.
pub fn making_up_keeps_the_counts(
  family: Plan,
  id: Int,
  today: Night,
  choice: Int,
  steps: Steps,
) -> ProofOnly<Bool> {
  claim result

  was = family.agreement
  proposed = family.proposals.first_where(it => it.id == id)?.moves else return proof_only(true)
  (years, moves) = offered(was, proposed, today, choice, steps) else return proof_only(true)

  var changed = copy family
  _ = changed.propose(id, moves)
  changed.agree(id, today)
  now = changed.agreement
  prove every child in was.children { has_same_counts(was, now, child, years) } by {
    tally.agreeing_gives_the_count(was, now, moves, child, years)
  }

  proof_only(
    every child in was.children {
      has_same_counts(was, now, child, years)
        and moves_fairly(was, now, child, proposed, years, today)
    }
  )
}

spec fn has_same_counts(was: Agreement, now: Agreement, child: Child, years: Span) -> Bool {
  nights_with(now, Moves(), child, :a, years) == nights_with(was, Moves(), child, :a, years)
    and nights_with(now, Moves(), child, :b, years) == nights_with(was, Moves(), child, :b, years)
}

// Whether the proposed nights are where they were proposed, and any other night that has moved is
// one of these years' that's still to come, and was neither a swap's nor a holiday's.
spec fn moves_fairly(
  was: Agreement,
  now: Agreement,
  child: Child,
  proposed: Moves,
  years: Span,
  today: Night,
) -> Bool {
  every night: Night {
    if proposed.get((child.id, night)) is some(home) {
      now.place(child, night).home == home and years.has(night)
    } else if now.place(child, night).home != was.place(child, night).home {
      years.has(night)
        and night > today
        and was.place(child, night).layer == :pattern
        and every holiday in was.holidays { holiday.home(child.id, night) is none }
    }
  }
}

// Whichever suggestion is added to it, a stay that was dragged is agreed whole. That includes the
// nights that were at that home already.
pub fn making_up_leaves_the_stay_whole(
  family: Plan,
  id: Int,
  drag: Stroke,
  today: Night,
  choice: Int,
  steps: Steps,
) -> ProofOnly<Bool> {
  claim result

  was = family.agreement
  to = drag.to else return proof_only(true)
  earlier = family.proposals.first_where(it => it.id == id)?.moves else return proof_only(true)
  (_, moves) =
    offered(was, drag.apply(was, earlier), today, choice, steps) else return proof_only(true)

  var changed = copy family
  _ = changed.propose(id, moves)
  changed.agree(id, today)
  proof_only(
    every child in was.children {
      every night: Night {
        if drag.children.has(child.id) and drag.span.has(night) {
          changed.agreement.place(child, night).home == to
        }
      }
    }
  )
}

// Once a proposal is agreed, none of its nights is offered to make up for a later one.
pub fn making_up_spares_an_agreed_stay(
  family: Plan,
  id: Int,
  later: Moves,
  today: Night,
  choice: Int,
  steps: Steps,
) -> ProofOnly<Bool> {
  claim result

  stay = family.proposals.first_where(it => it.id == id)?.moves else return proof_only(true)
  var changed = copy family
  changed.agree(id, today)
  (_, moves) = offered(changed.agreement, later, today, choice, steps) else return proof_only(true)
  proof_only(
    every child in family.agreement.children {
      every night: Night {
        if stay.has((child.id, night)) {
          moves.has((child.id, night)) == later.has((child.id, night))
        }
      }
    }
  )
}

// A summary's claims say where each child would sleep. Once it's agreed, that's where they do, and
// their school days are the same, so their counts, handovers and collections are the summary's too.
pub fn agreeing_does_what_was_shown(family: Plan, id: Int, today: Night) -> ProofOnly<Bool> {
  claim result

  was = family.agreement
  moves = family.proposals.first_where(it => it.id == id)?.moves else return proof_only(true)
  var changed = copy family
  changed.agree(id, today)
  now = changed.agreement
  proof_only(
    identical(now.children, was.children) and every child in was.children {
      every day: days.Day {
        now.is_school_day(child, day) == was.is_school_day(child, day) and every home: Home {
          sleeps_at(now, Moves(), child, home, day) == sleeps_at(was, moves, child, home, day)
        }
      }
    }
  )
}
