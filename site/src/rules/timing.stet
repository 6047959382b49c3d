// When a holiday or a school break falls in each year.
import json { Json }
import time
import ./days { Span, Weekday }

pub const max_nights = 120
pub const max_offset = 30

pub type Length = Int where 1 <= it <= max_nights, "Enter from 1 to 120 nights."
pub type Offset = Int where -max_offset <= it <= max_offset

pub type Week = first | second | third | fourth | last

// The day that a holiday is counted from. One that's `by_hand` has only the dates that are entered.
pub type Anchor =
  | date(month: time.Month, day: time.Day)
  | weekday(week: Week, weekday: Weekday, month: time.Month)
  | easter
  | by_hand

// Schools publish their dates a year at a time, so `exceptions` can replace the rule in any year.
pub data Timing {
  anchor: Anchor,
  offset: Offset = 0,
  nights: Length = 1,
  exceptions: Map<days.Year, Span> = Map(),
} where every year, span in exceptions { suits(span, year) }

pub Timing is Json

// Whether a holiday of this year may have these dates.
pub fn suits(span: Span, year: days.Year) -> Bool {
  whole = days.whole_year(year)
  whole.first - max_offset <= span.first <= whole.last + max_offset
    and span.last < span.first + max_nights
}

fn Anchor.day_in(self, year: time.Year) -> Int? {
  match self {
    :date(month, day) => days.day_of(year, month, day)
    :weekday(:last, weekday, month) => days.on_or_after(days.day_of(year, month, 31) - 6, weekday)
    :weekday(week, weekday, month) =>
      days.on_or_after(days.day_of(year, month, 1) + 7 * Int(week), weekday)
    :easter => days.easter(year)
    :by_hand => none
  }
}

pub fn Timing.span_in(self, year: Int) -> Span? {
  if days.Year.of(year) is some(known) and @exceptions.get(known) is some(span) { return span }
  first = (try @anchor.day_in(try time.Year.of(year))) + @offset
  Span { first, last: first + @nights - 1 }
}

// The first night of a year's occurrence, if that's in another year.
pub fn Timing.first_night_outside(self, year: Int) -> Int? {
  first = (try @span_in(year)).first
  if days.year_of(first) == year { none } else { first }
}

// The year's own occurrence and any other that begins in it, in date order.
pub fn Timing.occurrences_listed_in(self, year: Int) -> List<Occurrence> {
  [year - 1, year, year + 1]
    .filter_map(it => @span_in(it).map(span => Occurrence { year: it, span }))
    .filter(occurrence => occurrence.year == year or days.year_of(occurrence.span.first) == year)
    .sorted_by(occurrence => occurrence.span.first)
}

// So a night can only belong to its own year's occurrence, or to the one before or after.
proof fn stays_near_its_year(timing: Timing, year: days.Year, night: days.Day) {
  claim if timing.span_in(year) is some(span) and span.has(night) {
    year - 1 <= days.year_of(night) <= year + 1
  }

  // A night's year goes by which New Years it lies between, and those follow on.
  days.years_hold_their_days(night, year + 1)
  days.years_follow_on(year - 1)
  days.years_follow_on(year)
}

// One year's dates of a holiday. A winter break that runs into January still has December's year.
// The page sometimes calls this a turn, but in the code a turn is only a stretch within a break.
pub data Occurrence { year: Int, span: Span }

pub fn Timing.occurrence_on(self, night: days.Day) -> Occurrence? {
  claim never panics
  claim if result is some(occurrence) {
    occurrence.span.has(night) and occurrence.span.last < occurrence.span.first + max_nights
  }

  // A night is found just when it's among some year's dates, and it counts as that year's.
  claim if result is some(occurrence) { @span_in(occurrence.year) == occurrence.span }
  claim every year: days.Year {
    if @span_in(year) is some(span) and span.has(night) { result is not none }
  } by {
    stays_near_its_year(self, year, night)
  }

  year = days.year_of(night)
  for candidate in [year, year - 1, year + 1] {
    if @span_in(candidate) is some(span) and span.has(night) {
      return Occurrence { year: candidate, span }
    }
  }

  none
}
