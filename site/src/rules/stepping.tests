import ./agreement { Agreement, Placement }
import ./fixtures { in_2027, march, moves_of, swap_of, weekend_family }
import ./holiday { Holiday }
import ./review
import ./samples { Offset, Sample, night_at, proposed_in }
import ./suggestions { advise }
import ./timing { Timing }
import ../words/dates

fn april_weekend() -> Moves { moves_of([1, 2], in_2027(4, 9), in_2027(4, 10), :b) }

// The dates that 2 and 3 April become at each press of a button, until it's disabled.
fn stops(agreed: Agreement, proposed: Moves, direction: Direction, today: Night) -> List<Text> {
  years = days.whole_year(2027)
  timelines = timeline.around(agreed, years)
  room = Room { timelines, proposed, years, today }
  var moves = moves_of([1, 2], in_2027(4, 2), in_2027(4, 3), :a)
  for key, home in proposed { moves[key] = home }

  first = Suggestion(:few_handovers, timelines, proposed, moves)
  var at = room.step_to(first, 0), found = List<Text>()
  while at.next(direction) is some(weeks) {
    at = room.step_to(first, weeks)
    found.push(at.shown.added.map(it => dates.brief_span(it.span)).join(", "))
  }

  found
}

test "a weekend steps through Sam's weekends, from tomorrow to the end of the year" {
  expect stops(weekend_family(), april_weekend(), :earlier, march(4)) == ["19–20 Mar", "5–6 Mar"]
  expect stops(weekend_family(), april_weekend(), :earlier, march(5)) == ["19–20 Mar"]
  later = stops(weekend_family(), april_weekend(), :later, march(1))
  expect later[..2] == ["16–17 Apr", "30 Apr – 1 May"]
  expect later.size == 19 and later.last() == "24–25 Dec"
}

test "a step passes over one child's holiday, an agreed stay and the proposal's own nights" {
  var agreed = weekend_family(), proposed = april_weekend()
  timing = Timing { anchor: :date(5, 1), nights: 1 }
  agreed.holidays.push(Holiday { id: 8, name: "Party", timing, sharing: :always(:b), only: 2 })
  stay = moves_of([1], in_2027(5, 13), in_2027(5, 14), :b)
  agreed.add_swap(swap_of(stay))
  proposed[(1, in_2027(5, 29))] = :b
  expect stops(agreed, proposed, :later, march(1))[..2] == ["16–17 Apr", "11–12 Jun"]
}

test "dates that can't be given back are never shown" {
  advice = advise(weekend_family(), april_weekend(), march(5))
  :options(_, [_, first], _) = advice else panic("there aren't two options")
  var steps = Steps()
  steps[(first.aim, first.added)] = each(-4, 1, 3, 40, 100_000)
  at = options(advice, april_weekend(), march(5), steps)[1]
  expect at == Stepped { shown: first, first: first.added, weeks: 0, earlier: -2, later: 2 }
}

test "stepping stops at the calendar's first and last years" {
  (night, today) = each(
    (days.all_years.first + 20, days.all_years.first),
    (days.all_years.last - 20, days.all_years.last - 50),
  )
  agreed = fixtures.family()
  proposed = moves_of([1], night, night, agreed.place(agreed.children[0], night).home.other())
  :options(years, found, _) = advise(agreed, proposed, today) else panic("no options")
  for direction in Direction.all {
    expect_steps(agreed, proposed, years, today, found[0], direction)
  }
}

// The proposal with a suggestion's nights some weeks on, if they can all be given back there. This
// goes through the agreement itself, and so doesn't share the timelines that stepping uses.
fn plainly_moved(
  agreed: Agreement,
  proposed: Moves,
  years: Span,
  today: Night,
  first: Suggestion,
  weeks: Int,
) -> Moves? {
  stays = agreed.swaps.map(swap => swap.proposed()) + [proposed]
  var moves = copy proposed
  for block in first.added {
    for child in agreed.children.filter(it => block.children.has(it.name)) {
      for night in block.span.nights().map(it => it + 7 * weeks) {
        if night <= today or not years.has(night) { return none }
        if stays.any(stay => stay.has((child.id, night))) { return none }
        if agreed.place(child, night) != Placement { home: block.to.other(), layer: :pattern } {
          return none
        }

        moves[(child.id, night)] = block.to
      }
    }
  }

  moves
}

// Presses one button until it's disabled. It has to stop at just the weeks that a plain look finds.
fn expect_steps(
  agreed: Agreement,
  proposed: Moves,
  years: Span,
  today: Night,
  first: Suggestion,
  direction: Direction,
) {
  timelines = timeline.around(agreed, years)
  room = Room { timelines, proposed, years, today }
  (by, back) = if direction == :later { (1, Direction.earlier) } else { (-1, Direction.later) }
  var at = room.step_to(first, 0)
  expect at.shown == first
  for distance in 1..200 {
    weeks = by * distance
    moves = plainly_moved(agreed, proposed, years, today, first, weeks) else continue
    expect at.next(direction) == weeks
    next = room.step_to(first, weeks)
    expect next.weeks == weeks and next.next(back) == at.weeks
    expect next.shown.moves == moves and next.shown.aim == first.aim
    expect next.shown.added.map(
      it => (it.span.first - 7 * weeks, it.span.size(), it.to, it.children)
    ) == first.added.map(it => (it.span.first, it.span.size(), it.to, it.children))
    if at.weeks == 0 {
      expect review.of(agreed, moves)?.impact == next.shown.impact
      expect advise(agreed, moves, today) == :none_needed
    }

    at = next
  }

  expect at.next(direction) is none
}

test "each step goes to the nearest week that will do, and the other button comes back" (
  sample: Sample,
  offset: Offset,
  direction: Direction,
  choice: u8,
) {
  set_time_limit(5m)
  plan = sample.plan()
  (agreed, proposed, today) = (plan.agreement, proposed_in(plan), night_at(offset))
  :options(years, found, _) = advise(agreed, proposed, today) else return
  expect_steps(agreed, proposed, years, today, found[Int(choice) % found.size], direction)
}
