// A holiday as its form holds it, where any field may be half filled in.
import time
import ./agreement { Child }
import ./choice { Choice }
import ./days { Span, Weekday }
import ./holiday { Holiday, School, Sharing, TurnLength, by_year, max_turn }
import ./pattern { Home }
import ./timing { Anchor, Length, Occurrence, Offset, Timing, Week, max_nights, suits }

pub table Rule | label: Str {
  date         | "A fixed date"
  weekday      | "A weekday of a month"
  easter       | "Easter Sunday"
  by_hand      | "Only the dates that I enter"
}

pub table Share | label: Str {
  alternate     | "Alternates by year"
  halves        | "Split in half, alternating"
  turns         | "In turns, alternating who begins"
  fixed_turns   | "In turns, same parent begins"
  always        | "Same parent every year"
  as_usual      | "Regular pattern continues"
}

pub data Dates { first: time.Date? = none, last: time.Date? = none }
pub data Mistake { message: Text }

// `home` is who has or begins it in `year`, since that's easier to answer than who has the even
// years.
pub data HolidayDraft {
  year: Int,
  id: Int = 0,
  name: Text = "",
  rule: Rule = :date,
  month: time.Month = 1,
  day: time.Day = 1,
  week: Week = :first,
  weekday: Weekday = :monday,
  offset: Offset = 0,
  nights: Length? = 1,
  exact: List<Dates> = [],
  share: Share = :alternate,
  turn_length: TurnLength? = 7,
  home: Home = :a,
  school: School = :closed,
  choice: Choice = :all,
}

pub fn HolidayDraft.of(saved: Holiday, year: Int, children: [Child]) -> HolidayDraft {
  spans = saved.timing.exceptions.values().sorted_by(span => span.first)
  var draft = HolidayDraft {
    year,
    id: saved.id,
    name: saved.name,
    offset: saved.timing.offset,
    nights: saved.timing.nights,
    exact: spans.map(span => Dates {
      first: days.date_of(span.first),
      last: days.date_of(span.last),
    }),
    school: saved.school,
    choice: Choice.of(saved.only, children),
  }

  match saved.timing.anchor {
    :date(month, day) => (draft.month, draft.day) = (month, day)
    :weekday(week, weekday, month) => draft = HolidayDraft {
      ..draft,
      rule: :weekday,
      week,
      weekday,
      month,
    }
    :easter => draft.rule = :easter
    :by_hand => draft.rule = :by_hand
  }

  match saved.sharing {
    :alternate(home) => HolidayDraft { ..draft, share: :alternate, home: by_year(home, year) }
    :halves(home) => HolidayDraft { ..draft, share: :halves, home: by_year(home, year) }
    :turns(turn_length, home) => HolidayDraft {
      ..draft,
      share: :turns,
      turn_length,
      home: by_year(home, year),
    }
    :fixed_turns(turn_length, home) => HolidayDraft {
      ..draft,
      share: :fixed_turns,
      turn_length,
      home,
    }
    :always(home) => HolidayDraft { ..draft, share: :always, home }
    :as_usual => HolidayDraft { ..draft, share: :as_usual }
  }
}

pub fn HolidayDraft.finish(self) -> Holiday {
  claim if succeeds { result.id == @id and result.only == @choice.only() }

  if @name.is_blank() { fail Mistake { message: "Give the holiday a name." } }
  @as_entered()
}

fn HolidayDraft.as_entered(self) -> Holiday {
  sharing: Sharing = match @share {
    :alternate => :alternate(by_year(@home, @year))
    :halves => :halves(by_year(@home, @year))
    :turns => :turns(@nights_in_turn(), by_year(@home, @year))
    :fixed_turns => :fixed_turns(@nights_in_turn(), @home)
    :always => :always(@home)
    :as_usual => :as_usual
  }

  var timing = @usual_timing()
  for dates in @exact { add_exception(edit timing, dates) }

  Holiday { id: @id, name: @name.trim(), timing, sharing, school: @school, only: @choice.only() }
}

// The first night of the occurrence that `home` is for, if that's in another year. Only first
// nights count here, so the rest of the form may still be blank or wrong.
pub fn HolidayDraft.first_night_outside(self) -> Int? {
  var timing = HolidayDraft { ..self, nights: 1 }.usual_timing() catch Mistake(_) { return none }
  for dates in @exact {
    add_exception(edit timing, Dates { ..dates, last: dates.first }) catch Mistake(_) { continue }
  }

  timing.first_night_outside(@year)
}

fn HolidayDraft.nights_in_turn(self) -> TurnLength {
  @turn_length else fail Mistake { message: "A turn can have from 1 to {max_turn} nights." }
}

// Two sets of dates in a row that would begin with the same parent.
pub data Repeat { earlier: Span, later: Span, home: Home }

// Hand-entered dates go by the year of their first night, so they may not alternate as expected.
pub fn HolidayDraft.repeats(self) -> List<Repeat> {
  if @rule != :by_hand or @share is :fixed_turns | :always | :as_usual { return [] }
  entered = @as_entered() catch Mistake(_) { return [] }
  occurrences = entered.timing.exceptions
    .map((year, span) => Occurrence { year, span })
    .sorted_by(it => it.span.first)
  homes = occurrences.map(it => entered.sharing.home(it, it.span.first))
  var found = List<Repeat>()
  for i in 1..occurrences.size {
    if homes[i] is some(home) and homes[i - 1] == home {
      found.push(Repeat { earlier: occurrences[i - 1].span, later: occurrences[i].span, home })
    }
  }

  found
}

fn HolidayDraft.usual_timing(self) -> Timing {
  anchor: Anchor = match @rule {
    :date => :date(@month, @day)
    :weekday => :weekday(@week, @weekday, @month)
    :easter => :easter
    :by_hand if @exact.is_empty() => fail Mistake {
      message: "Add its dates for at least one year.",
    }
    :by_hand => return Timing { anchor: :by_hand }
  }

  leap_year = 2000
  if @rule == :date and @day > time.days_in_month(leap_year, @month) {
    fail Mistake { message: "That month has no day {@day}." }
  }

  nights = @nights else fail Mistake { message: "Enter from 1 to {max_nights} nights." }
  Timing { anchor, offset: @offset, nights }
}

fn add_exception(edit timing: Timing, dates: Dates) {
  (first, last) = (night_of(dates.first), night_of(dates.last))
  if last < first {
    fail Mistake { message: "The last night can't be before the first." }
  }

  span = Span { first, last }
  year = year_replaced(timing, span)
    else fail Mistake { message: "A holiday can have up to {max_nights} nights." }
  if timing.exceptions.has(year) {
    fail Mistake { message: "There are two sets of dates for {year}." }
  }

  timing.exceptions[year] = span
}

fn night_of(entered: time.Date?) -> days.Night {
  date = entered else fail Mistake { message: "Enter both the first night and the last." }
  days.Night.of(date.day_number())
    else fail Mistake { message: "Use dates from {days.first_year} to {days.last_year}." }
}

// Dates replace the occurrence that's nearest, so 31 December can stand in for the next New Year's
// Day.
fn year_replaced(timing: Timing, span: Span) -> days.Year? {
  own = days.year_of(span.first)
  usual = Timing { anchor: timing.anchor, offset: timing.offset }
  years =
    [own, own + 1, own - 1].filter_map(year => days.Year.of(year)).filter(year => suits(span, year))
  years.min_by(
    year => (((usual.span_in(year)?.first else span.first) - span.first).abs(), year != own)
  )
}
