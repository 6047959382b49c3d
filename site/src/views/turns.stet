import ../rules/holiday { Holiday }
import ../state/saved
import ../words/dates

// A holiday's nights in one year, and who has them.
pub view Turns(holiday: Holiday, year: Int) {
  live parts = holiday.parts(year)

  <div class="turns">
    if @parts.is_empty() { "No dates in {year}" }
    for i, (home, span) in @parts key i {
      <div>
        if home is some(parent) {
          <span class="dot home-{parent.name}"></span>
          "{dates.with_weekdays(span)} with {saved.parents.name(parent)}"
        } else {
          "{dates.with_weekdays(span)}, regular pattern"
        }
      </div>
    }
  </div>
}
