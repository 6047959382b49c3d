// Holidays around New Year, read as a parent would read them, and compared with the calendar.
import ../rules/days { Span }
import ../rules/holiday { Sharing }
import ../rules/holiday_draft { Mistake }
import ../rules/timing { Timing }

const both = Parents { a: "Alex", b: "Sam" }

// Nights that begin within ten days of a New Year.
type Shift = Int where -10 <= it <= 10
type Few = Int where 1 <= it <= 16
data Near { shift: Shift, nights: Few }

fn Near.span(self, new_year: Int) -> Span {
  first = days.day_of(new_year, 1, 1) + @shift
  Span { first, last: first + @nights - 1 }
}

// Its usual dates are counted from 1 January or 31 December. Exact dates may be at either end of
// the year that they stand for.
data Terms { is_from_january: Bool, usual: Near, exact: [(Bool, Near)?; 3], sharing: Sharing }

fn Terms.holiday(self) -> Holiday {
  var timing = Timing {
    anchor: if @is_from_january { :date(1, 1) } else { :date(12, 31) },
    offset: @usual.shift,
    nights: @usual.nights,
  }

  for i, entered in @exact {
    (is_at_end, near) = entered else continue
    timing.exceptions[2026 + i] = near.span(if is_at_end { 2027 + i } else { 2026 + i })
  }

  Holiday { id: 9, name: "Break", timing, sharing: @sharing }
}

// Dates that name no year are taken to begin in the year that they're listed under.
fn read_dates(words: Str, heading: Int) -> Span {
  for first in days.whole_years(heading - 1, heading + 1).nights() {
    if not words.starts_with("{days.weekday_of(first).short} {days.date_of(first).day} ") {
      continue
    }

    for last in first..first + 16 {
      span = Span { first, last }
      if words == dates.full_span(span) { return span }
      if words == dates.with_weekdays(span) and days.year_of(first) == heading { return span }
    }
  }

  panic("those aren't dates of the year that they're under")
}

// Each night that the lines name, and whom they give it to.
fn read_nights(lines: [Line], heading: Int) -> List<(Int, Home?)> {
  lines.flat_map(line => {
    (words, parent) = line.text.cut_text(" with ")
    expect parent == line.home.map(it => both.name(it))
    span = read_dates(words.strip_suffix(", regular pattern") else words, heading)
    span.nights().map(night => (night, line.home))
  })
}

fn in_calendar(named: Holiday, spans: [Span]) -> List<(Int, Home?)> {
  spans.flat_map(span => span.nights()).map(night => (night, named.home(1, night)))
}

test "a year's list has its own occurrence and any that begins in it, as the calendar has them" (
  terms: Terms,
) {
  named = terms.holiday()
  spans = days.between(2020, 2035).nights().filter_map(year => {
    span = try named.timing.span_in(year)
    if year == 2027 or days.whole_year(2027).has(span.first) { span } else { none }
  })

  expect read_nights(in_list(both, named, 2027), 2027)
    == in_calendar(named, spans.sorted_by(it => it.first))
}

test "the form shows a year's occurrence as the calendar has it, and asks about that one" (
  terms: Terms,
) {
  draft = HolidayDraft.of(terms.holiday(), 2027, [])

  // The form decides which year exact dates stand for, and refuses two sets for one year.
  entered = draft.finish() catch Mistake(_) { return }
  span = entered.timing.span_in(2027) else panic("it has dates every year")
  expect read_nights(for_year(both, entered, 2027), 2027) == in_calendar(entered, [span])
  if terms.sharing is :alternate(_) | :halves(_) | :turns(_, _) {
    when = if days.whole_year(2027).has(span.first) { "in 2027" } else { dates.full(span.first) }
    expect question(draft).lower_ascii().ends_with("{when.lower_ascii()}, with")
  }
}
