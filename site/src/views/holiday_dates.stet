// The fields that say when a holiday falls.
import icons { Icon }
import ../rules/days { Weekday }
import ../rules/holiday_draft { Dates, HolidayDraft, Rule }
import ../rules/timing { Week, max_offset }
import ../words/dates

pub view YearlyRule(edit draft: HolidayDraft) {
  <div class="rule">
    <label>
      "Goes by"
      <select value={edit @draft.rule}>
        for rule in Rule.all { <option value={rule.name}>{rule.label}</option> }
      </select>
    </label>
    if @draft.rule == :date {
      <select aria-label="Day" value={edit @draft.day}>
        for day in 1..=31 { <option value={day}>"{day}"</option> }
      </select>
    }
    if @draft.rule == :weekday {
      <select aria-label="Which one" value={edit @draft.week}>
        for week in Week.all { <option value={week.name}>{week.name}</option> }
      </select>
      <select aria-label="Weekday" value={edit @draft.weekday}>
        for weekday in Weekday.all { <option value={weekday.name}>{weekday.label}</option> }
      </select>
    }
    if @draft.rule is :date | :weekday {
      <select aria-label="In month" value={edit @draft.month}>
        for month in 1..=12 { <option value={month}>{dates.month_name(month)}</option> }
      </select>
    }
  </div>
  if @draft.rule != :by_hand {
    <div class="pair">
      <label>
        "Starts"
        <select value={edit @draft.offset}>
          for offset in -max_offset..=max_offset {
            <option value={offset}>{offset_label(offset)}</option>
          }
        </select>
      </label>
      <label>"Nights" <input inputmode="numeric" value={edit @draft.nights}/></label>
    </div>
  }
}

fn offset_label(offset: Int) -> Text {
  if offset == 0 { "That evening" } else { dates.offset(offset) }
}

pub view ExactDates(edit exact: List<Dates>) {
  for i in 0..@exact.size {
    <div class="exact">
      <label>"First night" <input type="date" value={edit @exact[i].first}/></label>
      <label>"Last night" <input type="date" value={edit @exact[i].last}/></label>
      <button
        type="button"
        class="ghost icon"
        aria-label="Remove these dates"
        on.click={_ = @exact.remove(i)}
      >
        <Icon name={icons.x}/>
      </button>
    </div>
  }
  <button type="button" class="link" on.click={@exact.push(Dates {})}>
    "Enter exact dates for one year"
  </button>
}
