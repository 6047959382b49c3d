// One child's nights, worked out once for a span. Every figure on the page is read from these.
import ./agreement { Agreement, Child, Layer, Moves, moved_to }
import ./days { Span }
import ./pattern { Home }

const margin = 130

pub data Entry {
  night: days.Day,
  home: Home,
  layer: Layer,
  is_spoken_for: Bool,
  is_school_day: Bool,
  begins_pattern: Bool,
  holiday: Text?,
  // Whether that's a break in which the regular pattern continues.
  is_plain_break: Bool,
}

pub type Timeline {
  pub readonly child: Int,
  pub readonly name: Text,
  pub readonly first: days.Day,
  pub readonly entries: List<Entry>,
}
  claim every i, entry in @entries { entry.night == @first + i }

// Whether it's this child's timeline, and never passes off one of their holidays as the pattern.
pub spec fn is_for(timeline: Timeline, agreement: Agreement, child: Int) -> Bool {
  timeline.child == child and every entry in timeline.entries {
    if entry.layer == :pattern {
      every holiday in agreement.holidays { holiday.home(child, entry.night) is none }
    }
  }
}

pub spec fn follows(timeline: Timeline, agreement: Agreement, child: Child) -> Bool {
  timeline.name == child.name and every entry in timeline.entries {
    entry.home == agreement.place(child, entry.night).home
      and entry.layer == agreement.place(child, entry.night).layer
      and entry.is_spoken_for == agreement.is_spoken_for(child.id, entry.night)
      and entry.is_school_day == agreement.is_school_day(child, entry.night)
  }
}

pub spec fn covers(timeline: Timeline, span: Span) -> Bool {
  timeline.first <= span.first and span.last < timeline.first + timeline.entries.size
}

pub spec fn has_room_around(timeline: Timeline, span: Span) -> Bool {
  timeline.first < span.first and span.last + 1 < timeline.first + timeline.entries.size
}

// Whether there's a timeline for each child, in order, that has all the nights of `span`.
pub spec fn are_of(timelines: [Timeline], agreement: Agreement, span: Span) -> Bool {
  timelines.size == agreement.children.size and every i, child in agreement.children {
    is_for(timelines[i], agreement, child.id)
      and follows(timelines[i], agreement, child)
      and covers(timelines[i], span)
  }
}

pub fn Timeline.new(agreement: Agreement, child: Child, span: Span) -> Timeline {
  claim is_for(result, agreement, child.id) and result.first == span.first
  claim follows(result, agreement, child) and result.entries.size == span.last - span.first + 1

  var entries = List<Entry>()
  for night in span.first..=span.last {
    placement = agreement.place(child, night)
    holiday = agreement.holiday_on(child.id, night)
    entries.push(Entry {
      night,
      home: placement.home,
      layer: placement.layer,
      is_spoken_for: agreement.is_spoken_for(child.id, night),
      is_school_day: agreement.is_school_day(child, night),
      begins_pattern: days.Night.of(night) is some(first) and child.later.has(first),
      holiday: holiday?.name,
      is_plain_break: holiday?.sharing == :as_usual,
    })
  }

  Timeline { child: child.id, name: child.name, first: span.first, entries }
}

pub fn of_all(agreement: Agreement, span: Span) -> List<Timeline> {
  claim are_of(result, agreement, span)

  agreement.children.map(child => Timeline(agreement, child, span))
}

// The margins let a stretch that crosses either end of the period be measured in full.
pub fn around(agreement: Agreement, period: Span) -> List<Timeline> {
  claim are_of(result, agreement, period)
  claim every timeline in result { has_room_around(timeline, period) }

  of_all(agreement, days.between(period.first - margin, period.last + margin))
}

pub fn Timeline.span(self) -> Span { Span { first: @first, last: @first + @entries.size - 1 } }
pub fn Timeline.at(self, night: Int) -> read Entry { @entries[night - @first] }
pub fn Timeline.home(self, night: Int) -> Home { @at(night).home }

// Whether the timeline has this night, and has the child at this home.
pub spec fn Timeline.is_at(self, home: Home, night: Int) -> Bool {
  @first <= night < @first + @entries.size and @entries[night - @first].home == home
}

pub spec fn Timeline.has_school(self, day: Int) -> Bool {
  @first <= day < @first + @entries.size and @entries[day - @first].is_school_day
}

pub fn Timeline.home_after(self, moves: Moves, entry: Entry) -> Home {
  moved_to(moves, @child, entry.night) else entry.home
}

// How things would be if these moves were agreed.
pub fn Timeline.after(self, moves: Moves) -> Timeline {
  claim result.child == @child and result.first == @first and result.entries.size == @entries.size
  claim every i, entry in @entries {
    result.entries[i].home == (moved_to(moves, @child, entry.night) else entry.home)
  }

  claim result.name == @name
  claim every i, entry in @entries { result.entries[i].is_school_day == entry.is_school_day }

  entries = @entries.map(entry => Entry { ..entry, home: @home_after(moves, entry) })
  Timeline { child: @child, name: @name, first: @first, entries }
}

pub fn Timeline.overnights(self, home: Home, period: Span) -> Int {
  @entries.count(entry => period.has(entry.night) and entry.home == home)
}

pub fn Timeline.overnights_after(self, moves: Moves, home: Home, period: Span) -> Int {
  @entries.count(entry => period.has(entry.night) and @home_after(moves, entry) == home)
}

// A child's nights with each parent.
pub data Overnights { a: Int, b: Int }

pub fn Overnights.new(timeline: Timeline, period: Span) -> Overnights {
  Overnights { a: timeline.overnights(:a, period), b: timeline.overnights(:b, period) }
}

pub fn Overnights.after(timeline: Timeline, moves: Moves, period: Span) -> Overnights {
  Overnights {
    a: timeline.overnights_after(moves, :a, period),
    b: timeline.overnights_after(moves, :b, period),
  }
}

pub fn Overnights.of(self, home: Home) -> Int {
  if home == :a { @a } else { @b }
}

// No night is counted for both parents, or for neither, with a proposal or without.
pub proof fn overnights_add_up(timeline: Timeline, moves: Moves, period: Span) {
  spec nights = timeline.entries.count(entry => period.has(entry.night))
  claim timeline.overnights(:a, period) + timeline.overnights(:b, period) == nights
  claim timeline.overnights_after(moves, :a, period) + timeline.overnights_after(moves, :b, period)
    == nights
}

// Each unbroken run of nights that isn't spent with this parent.
pub fn Timeline.stretches_away(self, parent: Home) -> List<Span> {
  days.runs_of(@span().nights().filter(night => @home(night) != parent))
}

// A stretch that runs past either end of `period` counts in full. Of equals, this is the first.
pub fn Timeline.longest_away(self, parent: Home, period: Span) -> Span? {
  stretches = @stretches_away(parent).filter(stretch => stretch.overlaps(period))
  stretches.min_by(stretch => (-stretch.size(), stretch.first))
}

pub fn are_apart(timelines: [Timeline], night: Int) -> Bool {
  timelines.any(timeline => timeline.home(night) != timelines[0].home(night))
}

pub fn nights_apart(timelines: [Timeline], period: Span) -> List<Int> {
  period.nights().filter(night => are_apart(timelines, night))
}
