import widgets/dialog
import ../rules/agreement { Agreement }
import ../rules/choice { Choice }
import ../rules/holiday { Holiday, School }
import ../rules/holiday_draft { HolidayDraft, Rule, Share }
import ../rules/pattern { Home }
import ../rules/setup
import ../state/arranging
import ../state/saved
import ../words/dates
import ../words/occurrences
import ../words/phrases
import ./holiday_dates { ExactDates, YearlyRule }
import ./holiday_lines { HolidayLines }

pub view HolidayDialog(initial: HolidayDraft, on.close) {
  var draft = initial
  var has_tried = false
  var opened = saved.agreement

  fn save() {
    @has_tried = true
    if arranging.save_holiday(copy @opened, copy @draft) { on.close() }
  }

  <dialog.AlertDialog class="holiday-dialog" aria-label="Holiday" on.close={on.close()}>
    <form class="pile" on.submit={save()}>
      <h2>"Holiday or school break"</h2>
      <label>"Name" <input maxlength="40" value={edit @draft.name}/></label>
      <YearlyRule draft={edit @draft}/>
      <ExactDates exact={edit @draft.exact}/>
      <Sharing draft={edit @draft}/>
      if finished(@draft) is some(holiday) {
        <div class="preview">
          for year in @draft.year..@draft.year + 3 {
            <b>"{year}"</b>
            <HolidayLines lines={occurrences.for_year(saved.parents, holiday, year)} year={year}/>
          }
        </div>
      }
      <RepeatWarning draft={@draft}/>
      if @has_tried and problem(@draft, saved.agreement, @opened) is some(message) {
        <p class="alert danger" role="alert">{message}</p>
      }
      <footer>
        <button type="button" on.click={on.close()}>"Cancel"</button>
        <button class="primary">"Save"</button>
      </footer>
    </form>
  </dialog.AlertDialog>
}

fn finished(draft: HolidayDraft) -> Holiday? {
  draft.finish() catch _ { return none }
}

fn problem(draft: HolidayDraft, agreed: Agreement, opened: Agreement) -> Text? {
  _ = draft.finish() catch found { return found.message }
  match try setup.holiday_conflict(agreed, opened, draft) {
    :changed => "This holiday was changed in another tab. Cancel to see how it stands now."
    :gone => "{phrases.gone_from_form(draft.choice)} Choose whom this applies to."
  }
}

view RepeatWarning(draft: HolidayDraft) {
  live sentences = draft.repeats().map(it => {
    both = "{dates.full_span(it.earlier)} and {dates.full_span(it.later)}"
    "{both} would both begin with {saved.parents.name(it.home)}."
  })

  if not @sentences.is_empty() {
    <p class="alert warning" role="status">
      "{@sentences.join(" ")} Turns go by the year of the first night. You could use “{Rule.date.label}” with exact dates instead."
    </p>
  }
}

view Sharing(edit draft: HolidayDraft) {
  <div class="pair">
    <label>
      "Shared how"
      <select value={edit @draft.share}>
        for share in Share.all { <option value={share.name}>{share.label}</option> }
      </select>
    </label>
    if @draft.share != :as_usual {
      <label>
        {occurrences.question(@draft)}
        <select value={edit @draft.home}>
          for home in Home.all {
            <option value={home.name}>{saved.parents.name(home)}</option>
          }
        </select>
      </label>
    }
  </div>
  if @draft.share is :turns | :fixed_turns {
    <label>
      "Nights in each turn" <input inputmode="numeric" value={edit @draft.turn_length}/>
    </label>
  }
  <div class="pair">
    <label>
      "School"
      <select value={edit @draft.school}>
        for school in School.all { <option value={school.name}>{school.label}</option> }
      </select>
    </label>
    <AppliesTo choice={edit @draft.choice}/>
  </div>
}

// A child who has gone has an option of their own, since their id may now be another's.
view AppliesTo(edit choice: Choice) {
  live has_gone = saved.has_gone(@choice)
  live selected: Text = if @has_gone { "gone" } else { @choice.only().map(id => "{id}") else "" }

  <label>
    "Applies to"
    <select value={@selected} on.change={@choice = saved.choice(value.to_int())}>
      if @has_gone and @choice.name() is some(name) {
        <option value="gone" disabled>"{name} (choose again)"</option>
      }
      <option value="">"All children"</option>
      for child in saved.agreement.children { <option value="{child.id}">{child.name}</option> }
    </select>
  </label>
}
