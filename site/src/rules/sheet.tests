import ./agreement { Agreement }
import ./fixtures { family, march, march_holiday, moves_of, swap_of }
import ./samples { Offset, Sample, night_at, once_agreed, proposed_in }

fn homes(agreed: Agreement, night: Int) -> List<Home> {
  agreed.children.map(child => agreed.place(child, night).home)
}

test "a day shows what's agreed, and marks just what the proposal would change" (
  sample: Sample,
  offset: Offset,
) {
  (plan, night) = (sample.plan(), night_at(offset))
  (was, now) = (plan.agreement, once_agreed(plan, proposed_in(plan)))
  agreed = timeline.of_all(was, days.between(night - 1, night + 1))
  day = cell(agreed, agreed.map(it => it.after(proposed_in(plan))), night)
  expect day.lanes.map(it => it.home) == homes(was, night)
  expect day.lanes.map(it => it.proposed else it.home) == homes(now, night)
  expect day.lanes.all(it => it.proposed != it.home)
  expect day.is_apart == (Set.of(homes(was, night)).size > 1)

  at_school = was.children.filter(child => was.is_school_day(child, night))
  expect Set.of(day.collectors) == Set.of(at_school.map(child => was.place(child, night).home))

  (before, after) =
    ([night - 1, night].map(it => homes(was, it)), [night - 1, night].map(it => homes(now, it)))
  is_new = [0, 1, 2].any(
    i => after[0][i] != after[1][i] and (before[0][i], before[1][i]) != (after[0][i], after[1][i])
  )
  expect day.has_new_handover == is_new
}

test "a holiday's swapped night is noted with the parent who now has it" {
  var agreed = family()
  agreed.holidays.push(march_holiday("Break", 2, 3, :always(:b)))
  agreed.swaps.push(swap_of(moves_of([1, 2], march(4), march(4), :a)))
  month = days.whole_month(2027, 3)
  expect holiday_runs(timeline.of_all(agreed, month), month) == [
    HolidayRun { name: "Break", home: :b, span: days.between(march(2), march(3)) },
    HolidayRun { name: "Break", home: :a, span: days.between(march(4), march(4)) },
  ]
}
