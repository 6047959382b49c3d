// A holiday's occurrence in one year, as its form, the list of holidays and a link's differences
// say it.
import ../rules/agreement { Parents }
import ../rules/days
import ../rules/holiday { Holiday }
import ../rules/holiday_draft { HolidayDraft }
import ../rules/pattern { Home }
import ./dates

pub data Line { home: Home?, text: Text }

// Dates go without their year only if they and their occurrence begin in the year that it's for.
pub fn for_year(parents: Parents, named: Holiday, year: Int) -> List<Line> {
  is_displaced = named.timing.first_night_outside(year) is not none
  named.parts(year).map(((home, span)) => {
    has_years = is_displaced or days.year_of(span.first) != year
    nights = if has_years { dates.full_span(span) } else { dates.with_weekdays(span) }
    whose = home.map(it => " with {parents.name(it)}") else ", regular pattern"
    Line { home, text: "{nights}{whose}" }
  })
}

pub fn in_list(parents: Parents, named: Holiday, year: Int) -> List<Line> {
  named.timing.occurrences_listed_in(year).flat_map(it => for_year(parents, named, it.year))
}

// The ways to say which occurrence is meant: at the start of a label, after the parent who has all
// of it, and after a first half or a first turn.
pub data Naming { label: Text, whole: Text, start: Text }

// It goes by its year, or else by its first night if that's in another.
pub fn Naming.new(year: Int, first_night_outside: Int?) -> Naming {
  date = first_night_outside.map(night => dates.full(night))
    else return Naming { label: "In {year}", whole: "in {year}", start: "in {year}" }
  Naming {
    label: "Turn that begins on {date}",
    whole: "for the turn that begins on {date}",
    start: "from {date}",
  }
}

// The label of the field that chooses a parent.
pub fn question(draft: HolidayDraft) -> Text {
  when = Naming(draft.year, draft.first_night_outside())
  match draft.share {
    :alternate => "{when.label}, with"
    :halves => "First half {when.start}, with"
    :turns => "First turn {when.start}, with"
    :fixed_turns => "First turn, with"
    else => "With"
  }
}
