// The holidays in order of priority, with who has each in the year that's showing.
import icons { Icon }
import extra/sortable { Sortable }
import widgets/menus
import ../rules/common_holidays { Common }
import ../rules/holiday { Holiday }
import ../rules/holiday_draft { HolidayDraft }
import ../state/arranging
import ../state/saved
import ../state/showing
import ../words/occurrences
import ./holiday_dialog { HolidayDialog }
import ./holiday_lines { HolidayLines }

pub view HolidayList() {
  var editing: HolidayDraft? = none

  fn open(holiday: Holiday) {
    @editing = HolidayDraft.of(holiday, showing.year, saved.agreement.children)
  }

  <section class="paper pile">
    <header>
      <hgroup>
        <h2>"Holidays and school breaks"</h2>
        <p>
          "They lie over the pattern without shifting it. Where two overlap, the higher one wins."
        </p>
      </hgroup>
      <menus.Menu class="primary">
        view label() { <Icon name={icons.plus}/>"Add holiday" }
        <menus.MenuItem on.click={@editing = HolidayDraft { year: showing.year }}>
          "Your own, or a birthday"
        </menus.MenuItem>
        for common in Common.all {
          <menus.MenuItem on.click={open(common.holiday())}>{common.label}</menus.MenuItem>
        }
      </menus.Menu>
    </header>
    if saved.agreement.holidays.is_empty() {
      <p class="empty">
        "There are none yet. Add the school breaks first, so that the calendar knows when school is closed."
      </p>
    } else {
      <Sortable
        items={saved.agreement.holidays}
        id={it => it.id}
        name={it => it.name}
        label="Holidays"
        by_handle_only={true}
        on.move={arranging.move_holiday(value)}
      >
        view row(holiday) { <HolidayRow holiday={holiday} on.open={open(holiday)}/> }
      </Sortable>
    }
    if @editing is some(draft) {
      <HolidayDialog initial={draft} on.close={@editing = none}/>
    }
  </section>
}

view HolidayRow(holiday: Holiday, on.open) {
  <div class="holiday-row">
    <div>
      <b>{holiday.name}</b>
      if saved.agreement.children.first_where(it => it.id == holiday.only) is some(child) {
        " "
        <span class="badge">"{child.name} only"</span>
      }
      <HolidayLines
        lines={occurrences.in_list(saved.parents, holiday, showing.year)}
        year={showing.year}
      />
    </div>
    <button
      class="ghost icon small"
      aria-label="Edit {holiday.name}"
      data-tip="Edit"
      on.click={on.open()}
    >
      <Icon name={icons.pencil}/>
    </button>
    <button
      class="ghost icon small"
      aria-label="Remove {holiday.name}"
      data-tip="Remove"
      on.click={arranging.remove_holiday(holiday)}
    >
      <Icon name={icons.trash_2}/>
    </button>
  </div>
}
