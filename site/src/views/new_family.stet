import widgets/dialog
import ../rules/agreement { Parents }
import ../rules/days
import ../rules/pattern { Pattern, Preset }
import ../rules/setup
import ../state/proposing
import ../state/saved
import ../state/showing
import ../state/today
import ./replacing { ReplacementWarning }

var is_open = false

pub fn open() { @is_open = true }

pub view ExampleNotice() {
  if saved.family.is_example {
    <div class="row screen-only">
      "This is an example family."
      <button class="primary small" on.click={open()}>"Set up your own"</button>
    </div>
  }
}

pub view Dialog() {
  if @is_open {
    <dialog.AlertDialog aria-label="New calendar" on.close={@is_open = false}>
      <Form/>
    </dialog.AlertDialog>
  }
}

view Form() {
  var names = Parents { a: "", b: "" }
  var child_names = ""
  var preset = Preset.two_two_three
  var has_tried = false

  live parents = Parents { a: @names.a.trim(), b: @names.b.trim() }
  live children =
    @child_names.split(',').list().map(name => "{name.trim()}").filter(name => name != "")
  live problem = setup.family_problem(@parents, @children)

  fn create() {
    @has_tried = true
    if @problem is not none { return }
    pattern = Pattern { start: days.monday_of(today.night), cycle: @preset.cycle() }
    saved.start_family(copy @parents, copy @children, pattern)
    proposing.start_over()
    showing.open(:agreement)
    @is_open = false
  }

  <form class="pile" on.submit={create()}>
    <h2>"Your family"</h2>
    <div class="pair">
      <label>"Your name" <input maxlength="30" value={edit @names.a}/></label>
      <label>"The other parent's name" <input maxlength="30" value={edit @names.b}/></label>
    </div>
    <label>
      "Children, with commas between" <input placeholder="Mia, Leo" value={edit @child_names}/>
    </label>
    <label>
      "Regular pattern"
      <select value={edit @preset}>
        for choice in Preset.all { <option value={choice.name}>{choice.label}</option> }
      </select>
    </label>
    <p class="muted">
      "Next you can adjust the pattern and add holidays. It's all kept in this browser."
    </p>
    <ReplacementWarning/>
    if @has_tried and @problem is some(message) {
      <p class="alert danger" role="alert">{message}</p>
    }
    <footer>
      <button type="button" on.click={@is_open = false}>"Cancel"</button>
      <button class="primary">"Create calendar"</button>
    </footer>
  </form>
}
