import ./days

test "the ready-made holidays fall on their US dates" {
  spans = Common.all.filter_map(it => it.holiday().timing.span_in(2027))
  expect spans.map(it => "{days.date_of(it.first)} to {days.date_of(it.last)}") == [
    "2027-12-20 to 2028-01-02", "2027-04-09 to 2027-04-18", "2027-06-25 to 2027-08-22",
    "2027-07-12 to 2027-08-08", "2027-12-24 to 2027-12-25", "2027-12-31 to 2027-12-31",
    "2027-03-26 to 2027-03-28", "2027-11-24 to 2027-11-28", "2027-05-08 to 2027-05-09",
    "2027-06-19 to 2027-06-20",
  ]
}
