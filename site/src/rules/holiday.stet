// Holidays and school breaks, and which parent has their nights.
import json { Json }
import ./days { Span }
import ./pattern { Home }
import ./timing { Occurrence, Timing }

pub const max_turn = 28

pub type TurnLength = Int where 1 <= it <= max_turn, "A turn can have from 1 to 28 nights."

pub type Sharing =
  | alternate(even_years: Home)
  // If there's an odd night, it belongs to the first half.
  | halves(first_in_even_years: Home)
  // The parents take turns of this many nights, counted from its first night.
  | turns(nights: TurnLength, first_in_even_years: Home)
  | fixed_turns(nights: TurnLength, first: Home)
  | always(Home)
  // School may be closed, but the nights stay as they would have been.
  | as_usual

pub table School | label: Str {
  closed         | "Closed"
  closes_after   | "Open on the first day, then closed"
  open           | "Open as usual"
}

// `only` has the id of the one child whose holiday this is, as for a birthday.
pub data Holiday {
  key id: Int = 0,
  name: Text,
  timing: Timing,
  sharing: Sharing,
  school: School = :closed,
  only: Int? = none,
}

pub Holiday is Json

pub spec fn is_for(holiday: Holiday, child: Int) -> Bool {
  holiday.only is none or holiday.only == child
}

pub fn Sharing.home(self, occurrence: Occurrence, night: days.Day) -> Home? {
  claim (result is none) == (self == :as_usual)
  claim if self is :always(home) { result == home }
  claim if self is :alternate(home) { (result == home) == (occurrence.year % 2 == 0) }

  // The first half has any odd night, and all the rest go to the other parent.
  spec is_early =
    night - occurrence.span.first < (occurrence.span.last - occurrence.span.first + 2) / 2
  claim if self is :halves(home) { (result == home) == (is_early == (occurrence.year % 2 == 0)) }

  match self {
    :alternate(home) => by_year(home, occurrence.year)
    :halves(home) => {
      is_first_half = night - occurrence.span.first <= occurrence.span.last - night
      by_year(if is_first_half { home } else { home.other() }, occurrence.year)
    }
    :turns(nights, home) =>
      in_turns(by_year(home, occurrence.year), nights, night - occurrence.span.first)
    :fixed_turns(nights, home) => in_turns(home, nights, night - occurrence.span.first)
    :always(home) => home
    :as_usual => none
  }
}

fn in_turns(first: Home, length: TurnLength, nights_before: Int) -> Home {
  if nights_before / length % 2 == 0 { first } else { first.other() }
}

// The same, with the parents in each other's places.
pub table Sharing.mirrored(self) -> Sharing {
  :alternate(home)           => :alternate(home.other())
  :halves(home)              => :halves(home.other())
  :turns(nights, home)       => :turns(nights, home.other())
  :fixed_turns(nights, home) => :fixed_turns(nights, home.other())
  :always(home)              => :always(home.other())
  :as_usual                  => :as_usual
}

pub fn by_year(even_years: Home, year: Int) -> Home {
  if year % 2 == 0 { even_years } else { even_years.other() }
}

// Nobody has an alternating holiday, or the start of a split one, two years running.
pub proof fn years_alternate(
  home: Home,
  this: Occurrence,
  next: Occurrence,
  night: days.Day,
  next_night: days.Day,
) {
  require next.year == this.year + 1
  claim Sharing.alternate(home).home(this, night) is not none
  claim Sharing.alternate(home).home(this, night) != Sharing.alternate(home).home(next, next_night)
  claim if night == this.span.first and next_night == next.span.first {
    Sharing.halves(home).home(this, night) != Sharing.halves(home).home(next, next_night)
  }
}

// A split holiday has one handover. Its two parts are equal, or the first has one night more, and
// the parents change places the next year, even if its dates and its length have changed.
pub proof fn halves_are_fair(home: Home, this: Occurrence, next: Occurrence, middle: days.Day) {
  require next.year == this.year + 1
  require is_dated(this.span) and is_dated(next.span)
  require this.span.first <= middle < this.span.last

  spec split = Sharing.halves(home)
  spec (early, late) = (middle - this.span.first + 1, this.span.last - middle)
  claim (split.home(this, middle) != split.home(this, middle + 1)) == (0 <= early - late <= 1)
  claim split.home(this, this.span.first) != split.home(this, this.span.last)
  claim split.home(this, this.span.last) == split.home(next, next.span.first)
  claim if next.span.first < next.span.last {
    split.home(this, this.span.last) != split.home(next, next.span.last)
  }
}

// A break changes hands just when a whole number of turns has gone by since its first night, so
// only the last can be short.
pub proof fn turns_are_whole(length: TurnLength, home: Home, this: Occurrence, night: days.Day) {
  require is_dated(this.span) and this.span.first <= night < this.span.last

  spec (yearly, fixed) = (Sharing.turns(length, home), Sharing.fixed_turns(length, home))
  spec ends_turn = (night + 1 - this.span.first) % length == 0
  claim (yearly.home(this, night) != yearly.home(this, night + 1)) == ends_turn
  claim (fixed.home(this, night) != fixed.home(this, night + 1)) == ends_turn
}

pub proof fn turns_begin_as_agreed(length: TurnLength, home: Home, this: Occurrence) {
  require is_dated(this.span)

  claim Sharing.fixed_turns(length, home).home(this, this.span.first) == home
  claim (Sharing.turns(length, home).home(this, this.span.first) == home) == (this.year % 2 == 0)
}

spec fn is_dated(span: Span) -> Bool {
  days.Day.of(span.first) is not none and days.Day.of(span.last) is not none
}

pub fn Holiday.occurrence_on(self, child: Int, night: days.Day) -> Occurrence? {
  if @only is some(id) and id != child { return none }
  @timing.occurrence_on(night)
}

// The home that this holiday gives a child that night, if it gives one.
pub fn Holiday.home(self, child: Int, night: days.Day) -> Home? {
  claim if not is_for(self, child) { result is none }
  claim if is_for(self, child) {
    if @timing.occurrence_on(night) is some(occurrence) {
      result == @sharing.home(occurrence, night)
    } else {
      result is none
    }
  }

  @sharing.home(try @occurrence_on(child, night), night)
}

pub fn Holiday.closes_school(self, child: Int, day: Int) -> Bool {
  claim if result { is_for(self, child) }

  occurrence = @occurrence_on(child, day) else return false
  match @school {
    :closed => true
    :closes_after => day > occurrence.span.first
    :open => false
  }
}

// Who has which nights of a year's occurrence. Where two years' dates overlap, a night may go by
// the other's.
pub fn Holiday.parts(self, year: Int) -> List<(Home?, Span)> {
  claim every night: days.Day {
    (any part in result { part.1.has(night) })
      == (@timing.span_in(year) is some(span) and span.has(night))
  }

  // No night is put down to a parent other than the one whom the calendar gives it to.
  claim every part in result {
    every night: days.Day {
      every child: Int {
        if part.1.has(night) and is_for(self, child) { @home(child, night) == part.0 }
      }
    }
  }

  dates = @timing.span_in(year) else return []
  var found = List<(Home?, Span)>()
  for night in dates.first..=dates.last {
    invariant if found.last() is some(part) { part.1.last == night - 1 }
    invariant every done: Int {
      (any part in found { part.1.has(done) }) == (dates.first <= done < night)
    }

    home: Home? = if @timing.occurrence_on(night) is some(occurrence) {
      @sharing.home(occurrence, night)
    } else {
      none
    }

    if edit found.last() is some(part) and part.0 == home {
      part.1.last = night
    } else {
      found.push((home, days.between(night, night)))
    }
  }

  found
}
