// The parents' names, and a card for each child.
import icons { Icon }
import ../rules/agreement { Child }
import ../rules/days
import ../rules/later_patterns { PatternDraft }
import ../rules/pattern { Home, Pattern, Preset }
import ../state/arranging
import ../state/saved
import ../state/today
import ../words/phrases
import ./pattern_dialog { PatternDialog }
import ./pattern_list { PatternList }

pub view People() {
  var editing: PatternDraft? = none

  fn start_adding() {
    cycle = Preset.weeks_from_monday.cycle()
    @editing = PatternDraft { pattern: Pattern { start: days.monday_of(today.night), cycle } }
  }

  <section class="paper pile">
    <h2>"Parents"</h2>
    <div class="pair">
      for home in Home.all {
        <label>
          <span>
            <span class="dot home-{home.name}"></span>
            {phrases.parent_label(home)}
          </span>
          <input
            maxlength="30"
            value={saved.parents.name(home)}
            on.change={arranging.rename_parent(home, value)}
          />
        </label>
      }
    </div>
  </section>
  <section class="paper pile">
    <div class="title">
      <hgroup>
        <h2>"Regular patterns"</h2>
        <p>"Start from a common one, and press any night to switch it."</p>
      </hgroup>
      <button on.click={start_adding()}><Icon name={icons.plus}/>"Add a later pattern"</button>
    </div>
    for child in saved.agreement.children { <ChildCard child={child} on.open={@editing = value}/> }
    <NewChild/>
    if @editing is some(draft) {
      <PatternDialog initial={draft} on.close={@editing = none}/>
    }
  </section>
}

view ChildCard(child: Child, on.open: PatternDraft) {
  <article class="pile" aria-label={child.name}>
    <header class="row">
      <input
        class="name"
        aria-label="{child.name}'s name"
        maxlength="30"
        value={child.name}
        on.change={arranging.rename_child(child, value)}
      />
      <label>
        <input
          type="checkbox"
          checked={child.goes_to_school}
          on.change={arranging.set_school(child.id, checked)}
        />
        "Goes to school"
      </label>
      if saved.agreement.children.size > 1 {
        <button
          class="ghost icon small end"
          aria-label="Remove {child.name}"
          data-tip="Remove"
          on.click={arranging.remove_child(child)}
        >
          <Icon name={icons.trash_2}/>
        </button>
      }
    </header>
    <PatternList child={child} on.open={on.open(value)}/>
  </article>
}

view NewChild() {
  var name = ""

  <form class="row" on.submit={if arranging.add_child(copy @name) { @name = "" }}>
    <input
      class="name"
      aria-label="Another child's name"
      placeholder="Another child"
      maxlength="30"
      value={edit @name}
    />
    <button>"Add child"</button>
  </form>
}
