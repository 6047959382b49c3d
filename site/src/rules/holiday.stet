// Holidays and school breaks, and whose turn each one is.
import json { Json }
import ./days { Span }
import ./pattern { Home }
import ./timing { Timing, Turn }

pub type Sharing =
  | alternate(even_years: Home)
  // If there's an odd night, it belongs to the first half.
  | halves(first_in_even_years: Home)
  | always(Home)
  // School may be closed, but the nights stay as they would have been.
  | as_usual

pub table School | label: Str {
  closed         | "Closed"
  closes_after   | "Open on the first day, then closed"
  open           | "Open as usual"
}

// `only` has the id of the one child whose holiday this is, as for a birthday.
pub data Holiday {
  key id: Int = 0,
  name: Text,
  timing: Timing,
  sharing: Sharing,
  school: School = :closed,
  only: Int? = none,
}

pub Holiday is Json

pub fn Sharing.home(self, turn: Turn, night: days.Day) -> Home? {
  match self {
    :alternate(home) => by_year(home, turn.year)
    :halves(home) => {
      is_first_half = night - turn.span.first <= turn.span.last - night
      by_year(if is_first_half { home } else { home.other() }, turn.year)
    }
    :always(home) => home
    :as_usual => none
  }
}

pub fn by_year(even_years: Home, year: Int) -> Home {
  if year % 2 == 0 { even_years } else { even_years.other() }
}

// Nobody has an alternating holiday, or the start of a split one, two years running.
pub proof fn turns_alternate(
  home: Home,
  this: Turn,
  next: Turn,
  night: days.Day,
  next_night: days.Day,
) {
  require next.year == this.year + 1
  claim Sharing.alternate(home).home(this, night) is not none
  claim Sharing.alternate(home).home(this, night) != Sharing.alternate(home).home(next, next_night)
  claim if night == this.span.first and next_night == next.span.first {
    Sharing.halves(home).home(this, night) != Sharing.halves(home).home(next, next_night)
  }
}

pub fn Holiday.turn_on(self, child: Int, night: days.Day) -> Turn? {
  if @only is some(id) and id != child { return none }
  @timing.turn_on(night)
}

// The home that this holiday gives a child that night, if it gives one.
pub fn Holiday.home(self, child: Int, night: days.Day) -> Home? {
  @sharing.home(try @turn_on(child, night), night)
}

pub fn Holiday.closes_school(self, child: Int, day: Int) -> Bool {
  turn = @turn_on(child, day) else return false
  match @school {
    :closed => true
    :closes_after => day > turn.span.first
    :open => false
  }
}

// Who has which of its nights in a year.
pub fn Holiday.parts(self, year: Int) -> List<(Home?, Span)> {
  turn = Turn { year, span: @timing.span_in(year) else return [] }
  var spans = Map<Home?, Span>()
  for night in turn.span.nights() {
    spans.get_or_insert(@sharing.home(turn, night), days.between(night, night)).last = night
  }

  spans.map((home, span) => (home, span))
}
