expect weekday_of(day_of(2027, 1, 8)) == :friday
expect monday_of(day_of(2027, 1, 3)) == day_of(2026, 12, 28)
expect on_or_after(day_of(2027, 1, 8), :friday) == day_of(2027, 1, 8)
expect on_or_after(day_of(2027, 1, 8), :thursday) == day_of(2027, 1, 14)
expect runs_of([]) == []
expect runs_of([1, 2, 3, 5, 7, 8]) == [between(1, 3), between(5, 5), between(7, 8)]

test "leap years have one more night" {
  expect whole_year(2027).size() == 365 and whole_year(2028).size() == 366
  expect day_of(2027, 2, 29) == day_of(2027, 2, 28)
  expect whole_month(2028, 2).size() == 29
}

test "a Night is just a night of the years that can be shown" {
  all = whole_years(first_year, last_year)
  expect Night.of(all.first) is not none and Night.of(all.first - 1) is none
  expect Night.of(all.last) is not none and Night.of(all.last + 1) is none
}

test "Easter falls on its published dates" {
  dates = [2008, 2024, 2026, 2027, 2028, 2038, 2049, 2076].map(year => "{date_of(easter(year))}")
  expect dates == [
    "2008-03-23", "2024-03-31", "2026-04-05", "2027-03-28", "2028-04-16", "2038-04-25",
    "2049-04-18", "2076-04-19",
  ]
}

test "Easter is always a Sunday" (year: Year) { expect weekday_of(easter(year)) == :sunday }
