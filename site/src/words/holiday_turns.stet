// When a holiday falls and whose turn it is, as its form and the list of holidays say it.
import ../rules/agreement { Parents }
import ../rules/holiday { Holiday }
import ../rules/holiday_draft { HolidayDraft }
import ../rules/pattern { Home }
import ./dates

pub data Line { home: Home?, text: Text }

pub fn of_turn(parents: Parents, named: Holiday, year: Int) -> List<Line> {
  named.parts(year).map(((home, span)) => {
    nights = dates.with_weekdays(span)
    whose = home.map(it => " with {parents.name(it)}") else ", regular pattern"
    Line { home, text: "{nights}{whose}" }
  })
}

pub fn in_list(parents: Parents, named: Holiday, year: Int) -> List<Line> {
  of_turn(parents, named, year)
}

// The label of the field that chooses a parent.
pub fn question(draft: HolidayDraft) -> Text {
  match draft.share {
    :alternate => "In {draft.year}, with"
    :halves => "First half in {draft.year}, with"
    :turns => "First turn in {draft.year}, with"
    :fixed_turns => "First turn, with"
    else => "With"
  }
}
