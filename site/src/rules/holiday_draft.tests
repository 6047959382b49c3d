import ./common_holidays { Common }

fn dates(first: Str, last: Str) -> Dates {
  Dates { first: time.Date.parse(first), last: time.Date.parse(last) }
}

fn mistake(draft: HolidayDraft) -> Text {
  _ = draft.finish() catch found { return found.message }
  ""
}

test "opening a holiday in any year and saving it changes nothing" (
  common: Common,
  sharing: Sharing,
  year: days.Year,
) {
  var saved = Holiday { ..common.holiday(), sharing }
  usual = saved.timing.span_in(2030) else panic("a common holiday has dates every year")
  saved.timing.exceptions[2030] = days.between(usual.first + 2, usual.last + 3)
  expect HolidayDraft.of(saved, year, []).finish() == saved
}

test "dates in December can replace the next January's" {
  draft = HolidayDraft { year: 2027, name: "New Year", exact: [dates("2027-12-31", "2028-01-02")] }
  expect draft.finish().timing.exceptions.keys() == [2028]
  expect HolidayDraft { ..draft, rule: :by_hand }.finish().timing.exceptions.keys() == [2027]
}

test "each mistake is explained" {
  draft = HolidayDraft { year: 2027, name: "Break" }
  expect mistake(HolidayDraft { ..draft, name: " " }) == "Give the holiday a name."
  expect mistake(HolidayDraft { ..draft, month: 2, day: 30 }) == "That month has no day 30."
  expect mistake(HolidayDraft { ..draft, month: 2, day: 29 }) == ""
  expect mistake(HolidayDraft { ..draft, nights: none }) == "Enter from 1 to 120 nights."
  expect mistake(HolidayDraft { ..draft, share: :turns, turn_length: none })
    == "A turn can have from 1 to 28 nights."
  expect mistake(HolidayDraft { ..draft, turn_length: none }) == ""
  expect mistake(HolidayDraft { ..draft, rule: :by_hand }) == "Add its dates for at least one year."
  for (first, last, message) in [
    ("2027-05-01", "", "Enter both the first night and the last."),
    ("2027-05-02", "2027-05-01", "The last night can't be before the first."),
    ("2027-05-01", "2028-05-01", "A holiday can have up to 120 nights."),
    ("0027-05-01", "2027-05-01", "Use dates from 2000 to 2099."),
    ("2027-05-01", "2027-05-01", "There are two sets of dates for 2027."),
  ] {
    expect mistake(HolidayDraft { ..draft, exact: [dates(first, last), dates(first, last)] })
      == message
  }
}

test "hand-entered dates in a row are reported just when they should alternate, and wouldn't" {
  starts = ["2031-01-01", "2028-01-01", "2029-01-01", "2026-12-30"]
  draft = HolidayDraft {
    year: 2027,
    rule: each(Rule.by_hand, Rule.date),
    share: Share.all[each(0..6)],
    home: :b,
    exact: starts.map(it => dates(it, it)),
  }

  found = draft.repeats()
    .map(it => "{days.date_of(it.earlier.first)} {days.date_of(it.later.first)} {it.home.name}")
  if draft.rule == :by_hand and draft.share is :alternate | :halves | :turns {
    expect found == ["2026-12-30 2028-01-01 a", "2029-01-01 2031-01-01 b"]
  } else {
    expect found.is_empty()
  }
}
