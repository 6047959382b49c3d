// Dates in words. They always name the month, so that two readers can't take one differently.
import time
import ../rules/days { Span }

pub fn month_name(month: time.Month) -> Str { time.month_names[month - 1] }

// As in "Fri 5 Mar".
pub fn short(day: Int) -> Text { "{days.weekday_of(day).short} {day_and_month(day)}" }

// As in "Fri 5 Mar 2027".
pub fn full(day: Int) -> Text { "{short(day)} {days.year_of(day)}" }

pub fn day_and_month(day: Int) -> Text {
  date = days.date_of(day)
  "{date.day} {month_name(date.month).first_bytes(3)}"
}

// As in "5–7 Mar".
pub fn brief_span(span: Span) -> Text {
  (first, last) = (days.date_of(span.first), days.date_of(span.last))
  if span.size() == 1 { return day_and_month(span.first) }
  if first.year_month() == last.year_month() { return "{first.day}–{day_and_month(span.last)}" }
  "{day_and_month(span.first)} – {day_and_month(span.last)}"
}

// As in "Fri 5 – Sun 7 Mar".
pub fn with_weekdays(span: Span) -> Text {
  (first, last) = (days.date_of(span.first), days.date_of(span.last))
  if span.size() == 1 { return short(span.first) }
  if first.month != last.month { return "{short(span.first)} – {short(span.last)}" }
  "{days.weekday_of(span.first).short} {first.day} – {short(span.last)}"
}

// As in "Fri 5 Mar to Sun 7 Mar 2027".
pub fn full_span(span: Span) -> Text {
  if span.size() == 1 { return full(span.first) }
  is_one_year = days.year_of(span.first) == days.year_of(span.last)
  "{if is_one_year { short(span.first) } else { full(span.first) }} to {full(span.last)}"
}

pub fn nights(count: Int) -> Text { count.with_noun("night", "nights") }

// As in "2 days before".
pub fn offset(count: Int) -> Text {
  "{count.abs().with_noun("day", "days")} {if count < 0 { "before" } else { "after" }}"
}

test "a span says no more than it has to" {
  eve = days.day_of(2027, 12, 31)
  spans = [days.between(eve, eve), days.between(eve - 2, eve), days.between(eve, eve + 1)]
  expect spans.map(brief_span) == ["31 Dec", "29–31 Dec", "31 Dec – 1 Jan"]
  expect spans.map(full_span)
    == ["Fri 31 Dec 2027", "Wed 29 Dec to Fri 31 Dec 2027", "Fri 31 Dec 2027 to Sat 1 Jan 2028"]
}
