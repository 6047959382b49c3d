// The part of the calendar that's on the screen.
import ../rules/days
import ../rules/timeline
import ./saved
import ./today

pub table Screen | label: Str {
  year           | "Year"
  month          | "Month"
  handovers      | "Handovers"
  agreement      | "Agreement"
}

// A phone has room for one month.
pub var screen = if Window.size().0 < 700 { Screen.month } else { Screen.year }

// The night that the Tab key stops at. The calendar always shows it.
pub var cursor = today.night

pub live year = days.year_of(@cursor)
pub live month = days.date_of(@cursor).month
pub live period = days.whole_year(@year)

// These have only what's agreed.
pub live timelines = timeline.around(saved.agreement, @period)

pub fn open(next: Screen) { @screen = next }
pub fn go_to(night: Int) { @cursor = days.Night.of(night) else return }

pub fn step(by: Int) {
  date = days.date_of(@cursor).plus_months(if @screen == :month { by } else { 12 * by }) else return
  go_to(date.day_number())
}
