// The part of the calendar that's on the screen.
import ../rules/days
import ../rules/timeline
import ./saved
import ./today

pub var year: days.Year = days.year_of(today.night)

pub live period = days.whole_year(@year)

// These have only what's agreed.
pub live timelines = timeline.around(saved.agreement, @period)

pub fn step(by: Int) { @year = days.Year.of(@year + by) else return }
pub fn go_to(night: days.Night) { @year = days.year_of(night) }
