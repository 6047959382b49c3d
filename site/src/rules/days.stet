// Days are counted from 1 January 1970. A night has the number of the day on whose evening it
// begins, so no rule depends on a time zone or on the clocks changing.
import json { Json }
import time

pub const first_year = 2000
pub const last_year = 2099

pub type Year = Int where first_year <= it <= last_year

// Any day that has a date.
pub type Day = time.DayNumber

// A night in one of the years that the calendar can show.
pub type Night = Int where 10_957 <= it <= 47_481

pub table Weekday | label: Str  | short: Str {
  monday          | "Monday"    | "Mon"
  tuesday         | "Tuesday"   | "Tue"
  wednesday       | "Wednesday" | "Wed"
  thursday        | "Thursday"  | "Thu"
  friday          | "Friday"    | "Fri"
  saturday        | "Saturday"  | "Sat"
  sunday          | "Sunday"    | "Sun"
}

pub Weekday is Json

// A run of nights, which includes both of its ends.
pub data Span { first: Int, last: Int } where first <= last
pub Span is Json

pub fn Span.size(self) -> Int { @last - @first + 1 }
pub fn Span.has(self, night: Int) -> Bool { @first <= night <= @last }
pub fn Span.overlaps(self, other: Span) -> Bool { @first <= other.last and other.first <= @last }

pub fn Span.nights(self) -> List<Int> {
  claim result.size == @last - @first + 1 and every i, night in result { night == @first + i }
  claim every night: Int { result.has(night) == @has(night) }

  List.filled_by(@size(), i => @first + i)
}

// Whether `outer` has nights to spare at both ends.
pub fn Span.is_inside(self, outer: Span) -> Bool { outer.first < @first and @last < outer.last }

pub fn between(a: Int, b: Int) -> Span { Span { first: min(a, b), last: max(a, b) } }

// A date past the end of its month, such as 29 February in most years, means the month's last day.
pub fn day_of(year: time.Year, month: time.Month, day: time.Day) -> Day {
  time.Date { year, month, day: min(day, time.days_in_month(year, month)) }.day_number()
}

pub fn date_of(day: Day) -> time.Date { time.Date.from_day_number(day) }
pub fn year_of(day: Day) -> Int { date_of(day).year }

// Day 0 was a Thursday.
pub fn weekday_of(day: Int) -> Weekday { Weekday.all[(day + 3).floor_mod(7)] }
pub fn monday_of(day: Int) -> Int { day - Int(weekday_of(day)) }
pub fn is_weekend(day: Int) -> Bool { weekday_of(day) is :saturday | :sunday }

pub fn on_or_after(day: Int, weekday: Weekday) -> Int {
  day + (Int(weekday) - Int(weekday_of(day))).floor_mod(7)
}

pub fn whole_month(year: Int, month: time.Month) -> Span {
  Span { first: day_of(year, month, 1), last: day_of(year, month, 31) }
}

pub fn whole_years(first: Int, last: Int) -> Span {
  Span { first: day_of(first, 1, 1), last: day_of(last, 12, 31) }
}

pub fn whole_year(year: time.Year) -> Span {
  claim never panics

  whole_years(year, year)
}

pub const all_years = whole_years(first_year, last_year)

// Each day is in the year that it's dated with, and in no other.
pub proof fn years_hold_their_days(day: Day, year: time.Year) {
  claim (day < day_of(year, 1, 1)) == (year_of(day) < year)
  claim (day > day_of(year, 12, 31)) == (year_of(day) > year)
}

pub proof fn years_follow_on(year: time.Year) {
  claim 364 <= day_of(year, 12, 31) - day_of(year, 1, 1) <= 365
  claim if year < 9999 { day_of(year + 1, 1, 1) == day_of(year, 12, 31) + 1 }
}

pub proof fn nights_have_known_years(night: Night) {
  claim first_year <= year_of(night) <= last_year
}

pub proof fn whole_years_hold_their_nights(first: Year, last: Year) {
  require first <= last

  spec years = whole_years(first, last)
  claim year_of(years.first) == first and year_of(years.last) == last
  claim all_years.first <= years.first and years.last <= all_years.last
  claim every night: Night { years.has(night) == (first <= year_of(night) <= last) }
}

// Western Easter Sunday, by the Gregorian computus as Meeus gives it.
pub fn easter(year: time.Year) -> Int {
  (golden, century, rest) = (year % 19, year / 100, year % 100)
  lunar_shift = (century - (century + 8) / 25 + 1) / 3
  to_full_moon = (19 * golden + century - century / 4 - lunar_shift + 15) % 30
  to_sunday = (32 + 2 * (century % 4) + 2 * (rest / 4) - to_full_moon - rest % 4) % 7
  weeks_too_late = (golden + 11 * to_full_moon + 22 * to_sunday) / 451
  day_of(year, 3, 22) + to_full_moon + to_sunday - 7 * weeks_too_late
}

// Joins nights that follow one another. They have to be in order.
pub fn runs_of(nights: [Int]) -> List<Span> {
  claim every night: Int {
    nights.has(night) == any run in result { run.has(night) }
  }

  var runs = List<Span>()
  for night in nights {
    if runs.last()?.last == night - 1 {
      runs[runs.size - 1].last = night
    } else {
      runs.push(between(night, night))
    }
  }

  runs
}
