import time
import ./agreement { Child, Placement, Swap }
import ./fixtures { family, march, march_holiday, moves_of, swap_of }
import ./holiday { Sharing }
import ./pattern { Home, Preset, mirrored }
import ./review
import ./samples { Offset, Sample, night_at, once_agreed, proposed_in }

fn added_days(suggestion: Suggestion) -> List<Int> {
  suggestion.added.flat_map(block => block.span.nights().map(night => night - march(0)))
}

test "a weekend can be made up with a weekend, or without adding a handover" {
  :options(period, found, _) =
    advise(family(), moves_of([1, 2], march(19), march(21), :b), march(1)) else panic("no options")
  expect period == days.whole_year(2027)
  expect found[0].aim == :like_for_like and added_days(found[0]) == [12, 13, 14]
  expect found.any(it => it.impact.added.size == it.impact.removed.size)
  expect found.all(it => it.impact.parted.is_empty())
}

test "siblings stay together when one of them has a holiday" {
  var agreed = family()
  agreed.holidays.push(march_holiday("Mia's birthday", 13, 1, :always(:b)))
  agreed.holidays[0].only = 1
  :options(_, found, _) =
    advise(agreed, moves_of([1, 2], march(19), march(21), :b), march(1)) else panic("no options")
  expect found.all(it => it.impact.parted.is_empty() and not added_days(it).has(13))
}

test "two children are kept together, even on nights when a third is elsewhere" {
  var agreed = family()
  agreed.children.push(Child { ..agreed.children[0], id: 3, name: "Ada" })
  agreed.children[2].pattern.cycle = List.filled(7, Home.a)
  agreed.holidays.push(march_holiday("Leo's camp", 27, 2, :always(:a)))
  agreed.holidays[0].only = 2
  :options(_, found, _) =
    advise(agreed, moves_of([1], march(15), march(16), :b), march(1)) else panic("no options")
  expect found.map(added_days) == [[27, 28]]
}

test "a swap at the very end of a year is made up in the next" {
  eve = days.day_of(2027, 12, 31)
  expect advise(family(), moves_of([1], eve, eve, :a), eve - 1) is :options(period, _, _)
    and period == days.whole_years(2027, 2028)
}

test "an even trade needs nothing more" {
  var moves = moves_of([1], march(7), march(7), :b)
  moves[(1, march(8))] = :a
  expect advise(family(), moves, march(1)) == :none_needed
}

test "a parent who has only holidays is never asked to give one back" {
  var agreed = family()
  agreed.children[0].pattern.cycle = List.filled(7, Home.a)
  agreed.holidays.push(march_holiday("Break", 10, 20, :always(:b)))
  expect advise(agreed, moves_of([1], march(2), march(2), :b), march(1))
    == :none_found(days.whole_years(2027, 2028))
}

type Few = Int where 1 <= it <= 9

// This goes through the agreement itself, and so doesn't share the timelines that the search used.
test "agreeing to any suggestion restores the counts and keeps the holidays" (
  preset: Preset,
  holidays: [(time.Day, Few, Sharing); 2],
  day: time.Day,
  nights: Few,
  to: Home,
  today: time.Day,
) {
  var before = family()
  before.children[1].pattern.cycle = preset.cycle()
  for (start, length, sharing) in holidays {
    before.holidays.push(march_holiday("Break", start, length, sharing))
  }

  proposed = moves_of([1, 2], march(day), march(day + nights - 1), to)
  advice = advise(before, proposed, march(today))
  expect advice is not :none_found(_)
  :options(period, found, _) = advice else return
  expect not found.is_empty()
  for suggestion in found {
    var after = copy before
    after.add_swap(Swap { ..swap_of(suggestion.moves), agreed_on: march(today) })
    for child in before.children {
      moved =
        period.nights().filter(it => before.place(child, it).home != after.place(child, it).home)
      expect 2 * moved.count(night => after.place(child, night).home == :a) == moved.size
      for night in moved.filter(it => not proposed.has((child.id, it))) {
        expect night > march(today) and before.holidays.all(it => it.home(child.id, night) is none)
      }
    }
  }
}

test "the first and last nights that the calendar shows can be made up" {
  ends = days.whole_years(days.first_year, days.last_year)
  night = each(ends.first, ends.last)
  to = family().place(family().children[0], night).home.other()
  expect advise(family(), moves_of([1], night, night, to), march(1)) is :options(_, _, _)
}

test "a trade across New Year needs nothing more, but one child's even trade isn't enough" {
  eve = days.day_of(2027, 12, 31)
  var moves = moves_of([1, 2], eve, eve, :a)
  moves[(1, eve + 3)] = :b
  expect advise(family(), moves, march(1)) is :options(period, _, _)
    and period == days.whole_years(2027, 2028)
  moves[(2, eve + 4)] = :b
  expect advise(family(), moves, march(1)) == :none_needed
}

test "a swap in a year that's over is made up in this one" {
  night = days.day_of(2025, 3, 3)
  to = family().place(family().children[0], night).home.other()
  expect advise(family(), moves_of([1], night, night, to), march(1)) is :options(period, _, _)
    and period == days.whole_years(2025, 2027)
}

// Whether each child has as many ordinary nights left to give back as the proposal moves in all.
fn has_room(was: Agreement, now: Agreement, proposed: Moves, years: Span, today: Night) -> Bool {
  was.children.all(child => Home.all.all(gainer => {
    nights = years.nights()
    gained = nights.count(it => now.place(child, it).home == gainer)
      - nights.count(it => was.place(child, it).home == gainer)
    stays = was.swaps.map(swap => swap.proposed()) + [proposed]
    free = nights.filter(it => it > today and not stays.any(stay => stay.has((child.id, it))))
    gained <= free.count(it => was.place(child, it) == Placement { home: gainer, layer: :pattern })
  }))
}

// Whether a suggestion is what its label says, and no other keeps the siblings together more.
fn keeps_its_aim(
  chosen: Suggestion,
  all: [Suggestion],
  was: Agreement,
  now: Agreement,
  years: Span,
) -> Bool {
  effect = chosen.impact
  if all.any(it => it.impact.nights_parted().size < effect.nights_parted().size) { return false }
  match chosen.aim {
    :few_handovers => all.all(it => effect.extra_handovers <= it.impact.extra_handovers)
    :short_absence => all.all(it => effect.longest_stretch() <= it.impact.longest_stretch())
    :like_for_like => was.children.all(
      child => weekdays_with_a(was, child, years) == weekdays_with_a(now, child, years)
    )
  }
}

fn weekdays_with_a(agreed: Agreement, child: Child, years: Span) -> List<Int> {
  years.nights().filter(it => agreed.place(child, it).home == :a).map(it => it % 7).sorted()
}

test "nights are offered whenever there are enough, from as few years as will do" (
  sample: Sample,
  offset: Offset,
  has_one_home: Bool,
) {
  set_time_limit(2m)
  var plan = sample.plan()
  if has_one_home {
    plan.agreement.children[2].pattern.cycle = List.filled(7, Home.a)
    plan.agreement.children[2].later.clear()
  }

  (was, proposed, today) = (plan.agreement, proposed_in(plan), night_at(offset))
  advice = advise(was, proposed, today)
  if advice is :none_needed { return }

  years = proposed.keys().map(key => days.year_of(key.1)).sorted()
  (first, last) = (years[0], years[years.size - 1])
  now = once_agreed(plan, proposed)
  choices = days.between(last, max(last, days.year_of(today)) + 1)
    .nights()
    .map(until => days.whole_years(first, until))
  shortest = choices.first_where(it => has_room(was, now, proposed, it, today))
  expect (advice is :none_found(_)) == (shortest is none)
  if advice is :none_found(searched) { expect searched == choices.last() }
  :options(period, found, _) = advice else return
  expect period == shortest

  // Each one shows just the nights that it adds, and what the whole proposal would then come to.
  for suggestion in found {
    var shown = copy proposed
    for block in suggestion.added {
      for child in was.children.filter(it => block.children.has(it.name)) {
        for night in block.span.nights() {
          expect not shown.has((child.id, night))
          shown[(child.id, night)] = block.to
        }
      }
    }

    expect shown == suggestion.moves
    expect review.of(was, shown)?.impact == suggestion.impact
    expect advise(was, shown, today) == :none_needed
    expect keeps_its_aim(suggestion, found, was, once_agreed(plan, shown), period)
  }
}

test "a whole season can be made up, if the year has just enough nights left" {
  // The other parent has 91 nights from 1 January to 27 June, and `to` has 91 after 2 July.
  var agreed = family()
  to = each(Home.b, Home.a)
  if to == :a {
    for edit child in agreed.children { child.pattern.cycle = mirrored(child.pattern.cycle) }
  }

  proposed = moves_of([1, 2], days.day_of(2027, 1, 1), days.day_of(2027, 6, 27), to)
  expect advise(agreed, proposed, days.day_of(2027, 7, 2)) is :options(period, _, _)
    and period == days.whole_year(2027)
  expect advise(agreed, proposed, days.day_of(2027, 7, 3)) is :options(period, _, _)
    and period == days.whole_years(2027, 2028)
}
