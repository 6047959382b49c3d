// A month of nights. Each child has a ribbon in the color of their home, which breaks at a
// handover.
import icons { Icon }
import time
import ../rules/days
import ../rules/sheet { Cell, Lane }
import ../state/proposing
import ../state/saved
import ../state/showing
import ../state/today
import ../words/dates
import ../words/phrases

pub view Month(
  month: time.Month,
  is_large: Bool,
  on.press: (days.Night, EventHandle),
  on.choose: days.Night,
) {
  live span = days.whole_month(showing.year, month)
  live cells = @span.nights().map(night => sheet.cell(showing.timelines, proposing.drawn, night))

  <section class="month" class.large={is_large} aria-label={dates.month_name(month)}>
    if not is_large { <h3>{dates.month_name(month)}</h3> }
    <div class="weekdays" aria-hidden="true">
      for weekday in days.Weekday.all {
        <span>
          {weekday.short.first_bytes(if is_large { 3 } else { 1 })}
        </span>
      }
    </div>
    <div class="days">
      for blank in 0..Int(days.weekday_of(@span.first)) { <span></span> }
      for cell in @cells {
        <Day
          cell={cell}
          is_large={is_large}
          on.pointerdown={on.press((cell.night, event.handle))}
          on.click={on.choose(cell.night)}
        />
      }
    </div>
    <ul class="holiday-notes">
      for i, run in sheet.holiday_runs(showing.timelines, @span) key i {
        <li>
          <b>{run.name}</b>
          " {dates.brief_span(run.span)}"
          if run.home is some(home) { ", {saved.parents.name(home)}" }
        </li>
      }
    </ul>
  </section>
}

view Day(cell: Cell, is_large: Bool, ...button) {
  live starts_row = days.weekday_of(cell.night) == :monday or days.date_of(cell.night).day == 1

  <button
    class="day plain"
    class.holiday={not cell.holidays.is_empty()}
    id="night-{cell.night}"
    aria-label={phrases.cell(saved.parents, cell)}
    aria-current={if cell.night == today.night { "date" } else { none }}
    tabindex={if cell.night == showing.cursor { 0 } else { -1 }}
    on.focus={showing.go_to(cell.night)}
    ...
  >
    <span class="date">{days.date_of(cell.night).day}</span>
    if cell.has_new_handover { <span class="mark new-handover"></span> }
    if cell.is_apart { <span class="mark apart"></span> }
    for lane in cell.lanes {
      <Ribbon lane={lane} is_large={is_large} starts_row={@starts_row}/>
    }
    if is_large { <DayNotes cell={cell}/> }
  </button>
}

view Ribbon(lane: Lane, is_large: Bool, starts_row: Bool) {
  <span
    class="ribbon home-{lane.home.name}"
    class.starts={lane.starts_stay}
    class.ends={lane.ends_stay}
    class.swapped={lane.is_swapped}
    class.proposed={lane.proposed is not none}
  >
    if is_large and lane.proposed is some(home) {
      <span class="destination">"to {saved.parents.name(home)}"</span>
    } else if is_large and (lane.starts_stay or starts_row) {
      {lane.name}
      <span class="wide-only">" at {saved.parents.name(lane.home)}'s"</span>
    }
  </span>
}

view DayNotes(cell: Cell) {
  <span class="notes">
    for parent in cell.collectors {
      <span class="collector">
        <Icon name={icons.backpack}/>
        <span>{saved.parents.name(parent)}<span class="wide-only">" collects"</span></span>
      </span>
    }
    for name in cell.holidays { <b>{name}</b> }
    if phrases.new_pattern(cell) is some(note) { <b class="new-pattern">{note}</b> }
  </span>
}
