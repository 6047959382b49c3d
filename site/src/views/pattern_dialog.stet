// The form that adds a later pattern, or edits one child's.
import widgets/dialog
import ../rules/agreement { Child }
import ../rules/choice { Choice }
import ../rules/days
import ../rules/later_patterns { Change, PatternDraft }
import ../state/arranging
import ../state/saved
import ../words/phrases { listed }
import ./pattern_editor { PatternEditor }
import ./pattern_outlook { PatternOutlook }

pub view PatternDialog(initial: PatternDraft, on.close) {
  var draft = initial
  var has_tried = false
  var opened = saved.agreement.children

  live change = @draft.finish()
  live problem = problem_with(@change, @opened, saved.agreement.children)
  live title = if initial.replaces is some(first) and initial.choice.name() is some(name) {
    phrases.later_pattern(name, first)
  } else {
    "A later pattern"
  }

  fn save() {
    @has_tried = true
    if arranging.save_later_pattern(copy @opened, copy (@change else return)) { on.close() }
  }

  <dialog.AlertDialog class="pattern-dialog" aria-label={@title} on.close={on.close()}>
    <form class="pile" on.submit={save()}>
      <h2>{@title}</h2>
      <div class="pair">
        <label>"First night" <input type="date" value={edit @draft.first}/></label>
        if initial.replaces is none {
          <label>
            "Applies to"
            <select
              value={@draft.choice.only()}
              on.change={@draft.choice = Choice.of(value, @opened)}
            >
              <option value="">"All children"</option>
              for child in @opened {
                <option value={child.id}>{child.name}</option>
              }
            </select>
          </label>
        }
      </div>
      <p class="muted">
        if initial.replaces is none {
          "Its first week is the Monday to Sunday that holds its first night."
        } else {
          "Moving its first night doesn't shift its weeks."
        }
      </p>
      <PatternEditor
        name="Later pattern"
        label="Later pattern"
        pattern={@change?.pattern else @draft.pattern}
        day={@change.map(it => Int(it.first)) else (initial.replaces else @draft.pattern.start)}
        on.change={@draft.pattern = value}
      />
      if @problem is some(message) {
        if @has_tried {
          <p class="problem alert danger" role="alert">{message}</p>
        } else {
          <p class="problem muted" role="status">{message}</p>
        }
      } else if @change is some(change) {
        <PatternOutlook change={change}/>
      }
      <footer>
        <button type="button" on.click={on.close()}>"Cancel"</button>
        <button class="primary">"Save"</button>
      </footer>
    </form>
  </dialog.AlertDialog>
}

fn problem_with(entered: Change?, opened: [Child], children: [Child]) -> Text? {
  change = entered else return "Enter a first night from {days.first_year} to {days.last_year}."
  match try change.refusal(opened, children) {
    :gone => "{phrases.gone_from_form(change.choice)} Cancel to see how things stand now."
    :overtaken => "These children or their patterns were changed in another tab, so this can't be saved. Cancel to see how they stand now."
    :taken(names) => {
      have = if names.size == 1 { "has" } else { "have" }
      "{listed(names)} already {have} a pattern that begins on that night. Choose another night, or edit that pattern."
    }
  }
}
