// The parts of an agreement in words, as one copy has them.
import ../rules/agreement { Agreement, Child, Parents }
import ../rules/days
import ../rules/differences { Aspect }
import ../rules/holiday { Holiday, by_year }
import ../rules/pattern { Home, Pattern, max_weeks, preset_of }
import ../rules/timing { Timing }
import ./dates
import ./occurrences { Naming }
import ./phrases { listed }

pub fn schooling(child: Child) -> Text {
  if child.goes_to_school { "Goes to school" } else { "Doesn't go to school" }
}

// The dates of the pattern that begins on `first` and gives way on `next`. The original has no
// first night, and the latest has no next.
pub fn covered(first: Int?, next: Int?) -> Text {
  match (first, next) {
    (none, none) => "All dates"
    (none, some(end)) if end == days.all_years.first => "No dates"
    (none, some(end)) => "Until {dates.full(end - 1)}"
    (some(start), some(end)) => dates.full_span(days.between(start, end - 1))
    (some(start), none) => "From {dates.full(start)}"
  }
}

// Original patterns are all told from one Monday, so that two can be read side by side. It's this
// week's, unless a later pattern would have begun by the end of the round.
pub fn monday_for_originals(children: [Child], today: Int) -> Int {
  first = children.flat_map(it => it.later.keys()).min() else return days.monday_of(today)
  days.monday_of(min(today, first - 7 * max_weeks))
}

pub fn whole_child(parents: Parents, child: Child, today: Int) -> Text {
  original = routine(parents, child.pattern, monday_for_originals([child], today))
  later =
    child.later.keys().sorted().map(first => "Then: {routine(parents, child.later[first], first)}")
  "{([schooling(child), original] + later).join(". ")}."
}

pub fn routine(parents: Parents, regular: Pattern, from: Int) -> Text {
  round = days.between(from, from + regular.cycle.size - 1).nights()
  shares = Home.all.filter_map(home => {
    stays = days.runs_of(round.filter(night => regular.home(night) == home))
    if stays.is_empty() { return none }
    "with {parents.name(home)} {listed(stays.map(dates.brief_span))}"
  })

  label = if preset_of(regular.cycle) is some(preset) { "{preset.label}. " } else { "" }
  weeks = if regular.weeks() == 1 { "week" } else { "{regular.weeks()} weeks" }
  "{label}Every {weeks}, as from {dates.full(from)}: {shares.join("; ")}"
}

// Enough to tell it from the copy's other holidays.
pub fn holiday_title(agreed: Agreement, at: Int) -> Text {
  named = agreed.holidays[at]
  var notes = List<Text>()
  if named.only is not none { notes.push(whose(agreed, named)) }
  if agreed.holidays.count(it => it.name == named.name and it.only == named.only) > 1 {
    notes.push("number {at + 1}")
  }

  if notes.is_empty() { named.name } else { "{named.name} ({notes.join(", ")})" }
}

pub fn whole_holiday(agreed: Agreement, at: Int, year: Int) -> Text {
  it = agreed.holidays[at]
  exact = it.timing.exceptions.keys()
    .sorted()
    .map(its_year => "For {its_year}, {exact_dates(it.timing, its_year)}")
  sentences = [usual_dates(it.timing)] + exact + [
    sharing(agreed.parents, it, year),
    "School: {it.school.label.lower_ascii()}",
    "Number {at + 1} in the order",
  ]
  "{sentences.join(". ")}."
}

pub fn aspect_title(aspect: Aspect) -> Text {
  match aspect {
    :name => "name"
    :dates => "dates"
    :exact_dates(year) => "exact dates for {year}"
    :sharing => "sharing"
    :school => "school"
    :children => "children"
  }
}

pub fn holiday_aspect(agreed: Agreement, at: Int, aspect: Aspect, year: Int) -> Text {
  it = agreed.holidays[at]
  match aspect {
    :name => it.name
    :dates => usual_dates(it.timing)
    :exact_dates(its_year) => exact_dates(it.timing, its_year)
    :sharing => sharing(agreed.parents, it, year)
    :school => it.school.label
    :children => whose(agreed, it)
  }
}

fn usual_dates(when: Timing) -> Text {
  anchor = match when.anchor {
    :date(month, day) => "{day} {dates.month_name(month)}"
    :weekday(week, weekday, month) => "the {week.name} {weekday.label} of {dates.month_name(month)}"
    :easter => "Easter Sunday"
    :by_hand if when.offset == 0 and when.nights == 1 => return "Only the dates that are entered"
    // Only a hand-edited link has these, but they're among its terms.
    :by_hand => "no yearly date"
  }

  offset = if when.offset == 0 { "" } else { "{dates.offset(when.offset)} " }
  "{dates.nights(when.nights)} from {offset}{anchor}"
}

fn exact_dates(when: Timing, year: days.Year) -> Text {
  when.exceptions.get(year).map(span => dates.full_span(span)) else "None"
}

fn sharing(parents: Parents, named: Holiday, year: Int) -> Text {
  when = Naming(year, named.timing.first_night_outside(year))
  match named.sharing {
    :alternate(home) => "Alternates by year, with {parents.name(by_year(home, year))} {when.whole}"
    :halves(home) => "Split in half, with {parents.name(by_year(home, year))} first {when.start}"
    :turns(nights, home) => "In turns of {dates.nights(nights)}, alternating by year, with {parents.name(by_year(home, year))} first {when.start}"
    :fixed_turns(nights, home) =>
      "In turns of {dates.nights(nights)}, with {parents.name(home)} first every year"
    :always(home) => "With {parents.name(home)} every year"
    :as_usual => "Regular pattern continues"
  }
}

fn whose(agreed: Agreement, named: Holiday) -> Text {
  id = named.only else return "All children"
  child = agreed.children.first_where(it => it.id == id) else return "None of the children"
  "{child.name} only"
}
