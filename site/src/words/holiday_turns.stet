// When a holiday falls and whose turn it is, as its form and the list of holidays say it.
import ../rules/agreement { Parents }
import ../rules/days
import ../rules/holiday { Holiday }
import ../rules/holiday_draft { HolidayDraft }
import ../rules/pattern { Home }
import ./dates

pub data Line { home: Home?, text: Text }

// Dates go without their year only if they and their whole turn begin in the year that it's for.
pub fn of_turn(parents: Parents, named: Holiday, year: Int) -> List<Line> {
  is_displaced = named.timing.first_night_outside(year) is not none
  named.parts(year).map(((home, span)) => {
    has_years = is_displaced or days.year_of(span.first) != year
    nights = if has_years { dates.full_span(span) } else { dates.with_weekdays(span) }
    whose = home.map(it => " with {parents.name(it)}") else ", regular pattern"
    Line { home, text: "{nights}{whose}" }
  })
}

pub fn in_list(parents: Parents, named: Holiday, year: Int) -> List<Line> {
  named.timing.turns_listed_in(year).flat_map(turn => of_turn(parents, named, turn.year))
}

// The label of the field that chooses a parent.
pub fn question(draft: HolidayDraft) -> Text {
  first = draft.first_night_outside()
  match draft.share {
    :alternate if first is some(night) => "Turn that begins on {dates.full(night)}, with"
    :alternate => "In {draft.year}, with"
    :halves => "First half {dates.turn(draft.year, first)}, with"
    :turns => "First turn {dates.turn(draft.year, first)}, with"
    :fixed_turns => "First turn, with"
    else => "With"
  }
}
