fn dates(timing: Timing, year: Int) -> Text {
  span = timing.span_in(year) else return "none"
  "{days.date_of(span.first)} to {days.date_of(span.last)}"
}

test "a weekday is counted from either end of its month" {
  thanksgiving = Timing { anchor: :weekday(:fourth, :thursday, 11), offset: -1, nights: 4 }
  expect dates(thanksgiving, 2027) == "2027-11-24 to 2027-11-27"
  expect dates(thanksgiving, 2029) == "2029-11-21 to 2029-11-24"
  memorial_day = Timing { anchor: :weekday(:last, :monday, 5) }
  expect dates(memorial_day, 2027) == "2027-05-31 to 2027-05-31"
  expect dates(memorial_day, 2026) == "2026-05-25 to 2026-05-25"
}

test "an exception replaces the rule in its own year only" {
  var timing = Timing { anchor: :easter, offset: -2, nights: 3 }
  timing.exceptions[2028] = days.between(days.day_of(2028, 4, 1), days.day_of(2028, 4, 9))
  expect dates(timing, 2027) == "2027-03-26 to 2027-03-28"
  expect dates(timing, 2028) == "2028-04-01 to 2028-04-09"
  expect timing.occurrence_on(days.easter(2028)) is none
  timing.anchor = :by_hand
  expect dates(timing, 2027) == "none"
}

test "a holiday keeps its year on the other side of New Year" {
  winter = Timing { anchor: :date(12, 20), nights: 14 }
  expect winter.occurrence_on(days.day_of(2028, 1, 2))?.year == 2027
  expect winter.occurrence_on(days.day_of(2028, 1, 3)) is none
  new_year = Timing { anchor: :date(1, 1), offset: -1, nights: 2 }
  expect new_year.occurrence_on(days.day_of(2027, 12, 31))?.year == 2028
}

test "every night of a holiday is found" (
  anchor: Anchor,
  offset: Offset,
  nights: Length,
  year: days.Year,
) {
  timing = Timing { anchor, offset, nights }
  span = timing.span_in(year) else return
  for night in span.nights() {
    expect timing.occurrence_on(night) == Occurrence { year, span }
  }

  expect timing.occurrence_on(span.first - 1) is none
    and timing.occurrence_on(span.last + 1) is none
}

test "where one year's dates run into the next's, the night belongs to its own year" {
  var timing = Timing { anchor: :date(1, 2), nights: 3 }
  timing.exceptions[2027] = days.between(days.day_of(2027, 12, 30), days.day_of(2028, 1, 3))
  expect [1, 2, 3, 4].map(day => timing.occurrence_on(days.day_of(2028, 1, day))?.year)
    == [2027, 2028, 2028, 2028]
}
