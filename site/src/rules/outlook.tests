import ./choice { Choice }
import ./fixtures { in_2027, march, stepped_up, weekend_family }
import ./pattern { Pattern, Preset }
import ./samples { Offset, Sample, Step, night_at }

fn every_weekend_from(first: Int, replaces: Night? = none) -> Change {
  pattern = Pattern { start: march(1), cycle: Preset.every_weekend.cycle() }
  Change { choice: :all, replaces, first, pattern }
}

test "the years are the first night's and the next, with any that it leaves, up to the last" {
  expect years_shown(every_weekend_from(in_2027(12, 31))) == [2027, 2028]
  expect years_shown(every_weekend_from(days.day_of(2030, 1, 1), replaces: in_2027(9, 6)))
    == [2027, 2030, 2031]
  expect years_shown(every_weekend_from(days.all_years.last)) == [2099]
}

test "a past night counts only if it would move, and today's isn't past" {
  change = every_weekend_from(march(1))
  expect Outlook(weekend_family(), change, march(12)).earliest_past is none
  expect Outlook(weekend_family(), change, march(13)).earliest_past == march(12)
}

test "moving a first night that has passed into the future moves past nights" {
  change = every_weekend_from(days.day_of(2031, 1, 1), replaces: in_2027(9, 6))
  expect Outlook(stepped_up(), change, days.day_of(2029, 1, 1)).earliest_past == in_2027(9, 13)
}

fn homes(agreed: Agreement, i: Int, nights: [Int]) -> List<Home> {
  nights.map(night => agreed.place(agreed.children[i], night).home)
}

// No sample has a stay that reaches as far as a timeline's margin.
fn longest_away(agreed: Agreement, i: Int, parent: Home, year: Span) -> Int {
  nights = days.between(year.first - 100, year.last + 100).nights()
  var longest = 0, run = 0
  for at, home in homes(agreed, i, nights) {
    run = if home == parent { 0 } else { run + 1 }
    if run > 0 and year.overlaps(days.between(nights[at] - run + 1, nights[at])) {
      longest = max(longest, run)
    }
  }

  longest
}

test "the form shows what a plain look at the calendar finds once it's saved" (
  sample: Sample,
  step: Step,
  is_edit: Bool,
  today: Offset,
) {
  set_time_limit(2m)
  var family = sample.plan()
  was = copy family.agreement
  only = step.only.map(it => Int(it))
  replaces = if is_edit and only is some(id) {
    was.children[id - 1].later.keys().first()
  } else {
    none
  }

  change = Change {
    choice: Choice.of(only, was.children),
    replaces,
    first: night_at(step.from),
    pattern: step.pattern(),
  }

  if not later_patterns.save(edit family, was.children, change) { return }
  (now, shown) = (family.agreement, Outlook(was, change, night_at(today)))

  past = days.between(night_at(32) - 1, night_at(today) - 1).nights()
  expect shown.earliest_past == past.first_where(
    night => [0, 1, 2].any(i => homes(was, i, [night]) != homes(now, i, [night]))
  )

  var leaving = Set<(Int, Text, Int, Home)>()
  for at, swap in was.swaps {
    for key, home in swap.proposed() {
      if homes(was, key.0 - 1, [key.1]) == [home] and homes(now, key.0 - 1, [key.1]) != [home] {
        leaving.add((at, was.children[key.0 - 1].name, key.1, home.other()))
      }
    }
  }

  listed = shown.broken.flat_map(
    stay => stay.leaving.flat_map(
      it => it.children.flat_map(
        name => it.span.nights().map(night => (stay.at, name, night, it.to))
      )
    )
  )
  expect Set.of(listed) == leaving and listed.size == leaving.size
  expect shown.broken.all(it => not it.leaving.is_empty())

  for year in years_shown(change) {
    whole = days.whole_year(year)
    for i, child in was.children {
      rows = shown.years.filter(it => it.year == year and it.children.has(child.name))
      expect rows.size == Int((only else child.id) == child.id)
      row = rows.first() else continue
      for (figures, agreed) in [(row.now, was), (row.afterwards, now)] {
        for home in Home.all {
          expect figures.overnights.of(home)
            == homes(agreed, i, whole.nights()).count(it => it == home)
          expect (figures.away_from(home)?.size() else 0) == longest_away(agreed, i, home, whole)
        }
      }
    }
  }
}
