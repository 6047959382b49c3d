// A child's patterns in order, with the dates that each covers.
import icons { Icon }
import ../rules/agreement { Child }
import ../rules/days { Night }
import ../rules/later_patterns { PatternDraft }
import ../rules/matching { have_same_patterns }
import ../state/arranging
import ../state/saved
import ../state/today
import ../words/phrases
import ../words/terms
import ./pattern_editor { PatternEditor }

pub view PatternList(child: Child, on.open: PatternDraft) {
  live firsts = child.later.keys().sorted()
  live unlike = saved.agreement.children.filter(it => not have_same_patterns(it, child))

  // The original is drawn on its last whole round, once this one would run into a later pattern.
  live day =
    @firsts.first().map(it => min(today.night, it - child.pattern.cycle.size)) else today.night

  <ol>
    <li class="pile">
      <b class="covered">{terms.covered(none, @firsts.first().map(it => Int(it)))}</b>
      <PatternEditor
        name={child.name}
        label="{child.name}'s pattern"
        pattern={child.pattern}
        day={@day}
        on.change={arranging.set_pattern(child.id, value)}
      />
    </li>
    for i, first in @firsts key i {
      <LaterRow child={child} first={first} next={@firsts.get(i + 1)} on.open={on.open(value)}/>
    }
  </ol>
  if not @unlike.is_empty() {
    <div class="row">
      for sibling in @unlike {
        <button class="small" on.click={arranging.copy_patterns(child.id, sibling)}>
          "Same as {sibling.name}"
        </button>
      }
    </div>
  }
}

view LaterRow(child: Child, first: Night, next: Night?, on.open: PatternDraft) {
  live pattern = child.later[first]
  live title = phrases.later_pattern(child.name, first)
  live draft = PatternDraft {
    choice: saved.choice(child.id),
    replaces: first,
    first: days.date_of(first),
    pattern: @pattern,
  }

  <li class="later">
    <div>
      <b class="covered">{terms.covered(first, next.map(it => Int(it)))}</b>
      <small>{terms.routine(saved.parents, @pattern, first)}</small>
    </div>
    <button
      class="ghost icon small"
      aria-label="Edit {@title}"
      data-tip="Edit"
      on.click={on.open(@draft)}
    >
      <Icon name={icons.pencil}/>
    </button>
    <button
      class="ghost icon small"
      aria-label="Remove {@title}"
      data-tip="Remove"
      on.click={arranging.remove_later_pattern(child, first)}
    >
      <Icon name={icons.trash_2}/>
    </button>
  </li>
}
