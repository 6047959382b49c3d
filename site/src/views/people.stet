// The parents' names, and a card for each child.
import icons { Icon }
import ../rules/agreement { Child }
import ../rules/pattern { Home }
import ../state/arranging
import ../state/saved
import ../words/phrases
import ./pattern_editor { PatternEditor }

pub view People() {
  <section class="paper pile">
    <h2>"Parents"</h2>
    <div class="pair">
      for home in Home.all {
        <label>
          <span>
            <span class="dot home-{home.name}"></span>
            {phrases.parent_label(home)}
          </span>
          <input
            maxlength="30"
            value={saved.parents.name(home)}
            on.change={arranging.rename_parent(home, value)}
          />
        </label>
      }
    </div>
  </section>
  <section class="paper pile">
    <hgroup>
      <h2>"Regular patterns"</h2>
      <p>"Start from a common one, and press any night to switch it."</p>
    </hgroup>
    for child in saved.agreement.children { <ChildCard child={child}/> }
    <NewChild/>
  </section>
}

view ChildCard(child: Child) {
  <article class="pile" aria-label={child.name}>
    <header class="row">
      <input
        class="name"
        aria-label="{child.name}'s name"
        maxlength="30"
        value={child.name}
        on.change={arranging.rename_child(child.id, value)}
      />
      <label>
        <input
          type="checkbox"
          checked={child.goes_to_school}
          on.change={arranging.set_school(child.id, checked)}
        />
        "Goes to school"
      </label>
      if saved.agreement.children.size > 1 {
        <button
          class="ghost icon small end"
          aria-label="Remove {child.name}"
          data-tip="Remove"
          on.click={arranging.remove_child(child)}
        >
          <Icon name={icons.trash_2}/>
        </button>
      }
    </header>
    <PatternEditor child={child}/>
  </article>
}

view NewChild() {
  var name = ""

  <form class="row" on.submit={if arranging.add_child(copy @name) { @name = "" }}>
    <input
      class="name"
      aria-label="Another child's name"
      placeholder="Another child"
      maxlength="30"
      value={edit @name}
    />
    <button>"Add child"</button>
  </form>
}
