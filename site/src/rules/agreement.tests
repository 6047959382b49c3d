import ./fixtures {
  family, homes_from, in_2027, march, march_holiday, moves_of, swap_of, year_count,
}

test "the pattern carries on after a holiday as if there had been none" {
  var agreement = family()
  expect homes_from(agreement, 0, march(1), 14) == "aaaaaaabbbbbbb"
  agreement.holidays.push(march_holiday("Trip", 3, 3, :always(:b)))
  expect homes_from(agreement, 0, march(1), 14) == "aabbbaabbbbbbb"
}

test "a later pattern takes over on its first night, and leaves the past as it was" {
  (before, after) = (fixtures.weekend_family(), fixtures.stepped_up())
  expect [2026, 2027, 2028].map(it => year_count(before, 0, it))
    == [(313, 52), (313, 52), (314, 52)]
  expect [2026, 2027, 2028].map(it => year_count(after, 0, it))
    == [(313, 52), (273, 92), (184, 182)]
  expect homes_from(after, 0, in_2027(9, 1), 20) == "aabbaaaaaaaabbbbbbba"
}

test "later patterns go by their first nights, and not by the order in which they were entered" {
  agreed = fixtures.with_summer_weekends()
  expect [2027, 2028].map(it => year_count(agreed, 0, it)) == [(261, 104), (184, 182)]
}

test "holidays and swaps lie on top of a later pattern, which carries on after them" {
  var agreed = family()
  agreed.children[0].later[march(3)] = Pattern { start: march(1), cycle: List.filled(7, Home.b) }
  agreed.holidays.push(march_holiday("Trip", 2, 3, :always(:a)))
  moves = moves_of([1], march(9), march(10), :a)
  agreed.add_swap(swap_of(moves, id: 3))
  expect homes_from(agreed, 0, march(1), 14) == "aaaabbbbaabbbb"
}

test "an earlier holiday wins, unless it leaves the nights as usual" {
  var agreement = family()
  agreement.holidays = [
    march_holiday("Teachers' day", 3, 1, :as_usual),
    march_holiday("Birthday", 4, 1, :always(:a)),
    march_holiday("Break", 2, 4, :always(:b)),
  ]
  expect homes_from(agreement, 0, march(1), 14) == "abbabaabbbbbbb"
  expect agreement.holiday_on(1, march(3))?.name == "Break"
  expect agreement.holiday_on(1, march(4))?.name == "Birthday"
}

test "the latest swap wins over earlier swaps and holidays, for its own children" {
  var agreement = family()
  agreement.holidays.push(march_holiday("Break", 1, 4, :always(:a)))
  agreement.swaps = [
    swap_of(moves_of([1], march(2), march(6), :b), id: 3),
    swap_of(moves_of([1], march(5), march(5), :a), id: 4),
  ]
  expect homes_from(agreement, 0, march(1), 14) == "abbbababbbbbbb"
  expect homes_from(agreement, 1, march(1), 14) == "aaaaaaabbbbbbb"
}

test "school is open on weekdays that no break closes" {
  var agreement = family()
  agreement.holidays = [
    march_holiday("Teachers' day", 2, 1, :as_usual),
    Holiday { ..march_holiday("Birthday", 4, 1, :always(:b)), school: :open },
  ]
  mia = agreement.children[0]
  expect List.filled_by(7, i => i + 1).filter(day => agreement.is_school_day(mia, march(day)))
    == [1, 3, 4, 5]
  expect not agreement.is_school_day(Child { ..mia, goes_to_school: false }, march(1))
}

test "one child's day off leaves a sibling at school" {
  var agreement = family()
  agreement.holidays.push(Holiday { ..march_holiday("Trip", 2, 1, :as_usual), only: 2 })
  expect agreement.children.map(it => agreement.is_school_day(it, march(2))) == [true, false]
}
