// The phrases that the page and the printed summary share. None of them takes a side.
import ../rules/agreement { Moves, Parents }
import ../rules/choice { Choice }
import ../rules/days { Span }
import ../rules/handover { Handover }
import ../rules/impact { Block }
import ../rules/pattern { Home }
import ../rules/sheet { Cell }
import ../rules/timeline { Entry, Overnights, Timeline }
import ./dates

// As in "Mia, Leo and Ada".
pub fn listed(names: [Text]) -> Text {
  last = names.last() else return ""
  if names.size == 1 { last } else { "{names[..names.size - 1].join(", ")} and {last}" }
}

// The parents are named in this order, so that whoever set up the calendar doesn't come first.
pub fn alphabetical(parents: Parents) -> List<Home> {
  Home.all.sorted_by(home => parents.name(home).lower_ascii())
}

// As in "313 with Alex, 52 with Sam".
pub fn shares(parents: Parents, order: [Home], nights: Overnights) -> Text {
  order.map(home => "{nights.of(home)} with {parents.name(home)}").join(", ")
}

pub fn block_line(parents: Parents, block: Block) -> Text {
  nights = "{dates.full_span(block.span)} ({dates.nights(block.span.size())})"
  "{nights}: {listed(block.children)} with {parents.name(block.to)}"
}

// A stretch that reaches the edge of the nights that were `searched` may go on further.
pub fn stretch_length(span: Span, searched: Span) -> Text {
  if span.is_inside(searched) { dates.nights(span.size()) } else { "{span.size()} nights or more" }
}

pub fn time_away(stretch: Span?, year: Span, searched: Span) -> Text {
  span = stretch else return dates.nights(0)
  if year.is_inside(span) { "All year" } else { stretch_length(span, searched) }
}

pub fn swap_name(title: Str, moves: Moves) -> Text {
  if title.is_empty() { swap_dates(moves) } else { title }
}

pub fn swap_dates(moves: Moves) -> Text {
  impact.extent(moves).map(span => dates.full_span(span)) else "Untitled"
}

pub fn parent_label(home: Home) -> Str {
  if home == :a { "One parent" } else { "The other parent" }
}

pub fn later_pattern(child: Str, first: Int) -> Text {
  "{child}'s pattern from {dates.full(first)}"
}

pub fn chosen(choice: Choice) -> Text { choice.name() else "That child" }

pub fn gone_from_form(choice: Choice) -> Text {
  "{chosen(choice)} was removed, renamed or replaced in another tab, so this can't be saved."
}

pub fn gone_from_drag(choice: Choice) -> Text {
  "The children have changed since you chose {chosen(choice)}. Please choose whose nights to move."
}

pub fn place(is_at_school: Bool) -> Str {
  if is_at_school { "at school" } else { "in person" }
}

pub fn trip(parents: Parents, move: Handover) -> Text {
  "{listed(move.children)} to {parents.name(move.to)}, {place(move.is_at_school)}"
}

pub fn reason(entry: Entry) -> Text {
  during = if entry.holiday is some(name) { ", during {name}" } else { "" }
  match entry.layer {
    :pattern => "Regular pattern{during}"
    :holiday => entry.holiday else "Holiday"
    :swap => "Agreed swap{during}"
  }
}

// Whoever has the child that night collects from school.
pub fn journey(parents: Parents, child: Timeline, day: Int) -> Text {
  (from, to) = (parents.name(child.home(day - 1)), parents.name(child.home(day)))
  match (child.at(day).is_school_day, child.home(day - 1) == child.home(day)) {
    (true, true) => "{to} collects from school"
    (true, false) => "{from} drops off at school, {to} collects"
    (false, true) => "No school"
    (false, false) => "No school. {from} hands over to {to} in person"
  }
}

pub fn new_pattern(day: Cell) -> Text? {
  if day.new_patterns.is_empty() { return none }
  if day.new_patterns.size == day.lanes.size { return "New pattern" }
  "New pattern for {listed(day.new_patterns)}"
}

// All that a day's colors show, for a screen reader.
pub fn cell(parents: Parents, day: Cell) -> Text {
  var parts: List<Text> = [dates.full(day.night)]
  parts.extend(day.holidays)
  if new_pattern(day) is some(note) { parts.push(note) }
  for lane in day.lanes {
    proposal = if lane.proposed is some(home) { " (proposed: {parents.name(home)})" } else { "" }
    parts.push("{lane.name} with {parents.name(lane.home)}{proposal}")
  }

  parts.join(", ")
}

expect listed(["Mia"]) == "Mia"
expect listed(["Mia", "Leo", "Ada"]) == "Mia, Leo and Ada"
