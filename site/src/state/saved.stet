// The plan, which is kept in this browser. Every change to it goes through this file.
import storage
import extra/undo
import ../rules/agreement { Parents }
import ../rules/choice { Choice }
import ../rules/edits
import ../rules/example
import ../rules/exchange
import ../rules/pattern { Pattern }
import ../rules/plan { Plan }
import ../rules/setup
import ./today

var history = undo.History<Plan>.new(max_steps: 200)

// Undoing past another tab's change would erase it.
live slot = storage.slot(
  "plan",
  example.family(today.night),
  from_text: exchange.from_text,
  on.outside_change: @history.clear(),
)

pub live family = @slot.value
pub live agreement = @family.agreement
pub live parents = @agreement.parents
pub live is_empty = @slot.found is none
pub live is_unreadable = @slot.is_unreadable
pub live can_undo = @history.can_undo()
pub live can_redo = @history.can_redo()

pub fn choice(only: Int?) -> Choice { Choice.of(only, @agreement.children) }
pub fn has_gone(chosen: Choice) -> Bool { chosen.has_gone(@agreement.children) }

// Takes in what another tab has just saved, which this one may not have heard of.
pub fn catch_up() { @slot.read_again() }

fn change<R: Owned>(make_change: pure fn(edit Plan) -> R) -> R {
  @slot.read_again()
  before = copy @family
  answer = @slot.change(make_change)
  if @family != before { @history.record(before) }
  answer
}

pub fn change_proposals<R: Owned>(make_change: pure fn(edit Plan) -> R) -> R {
  change(current => edits.of_proposals(edit current, make_change))
}

// Returns false if another tab has changed the agreement, and this one hadn't heard.
pub fn change_setup(make_change: pure fn(edit Plan)) -> Bool {
  seen = copy @agreement
  change(current => edits.of_setup(edit current, seen, make_change))
}

// Returns false if the plan is no longer the one that was `seen` when the parents were asked.
pub fn agree(seen: Plan, id: Int) -> Bool {
  date = today.night
  change(current => current.agree_as_seen(seen, id, date))
}

// Returns false if the plan is no longer the one that was `seen` when they were asked to reopen.
pub fn reopen(seen: Plan, id: Int) -> Bool { change(current => current.reopen_as_seen(seen, id)) }

pub fn remove_child(id: Int) { change(current => setup.remove_child(edit current, id)) }

pub fn start_family(names: Parents, children: [Text], pattern: Pattern) {
  change(current => current = setup.new_family(names, children, pattern))
}

// Returns false if the plan is no longer the one that was `seen` beside the other.
pub fn replace_with(other: Plan, seen: Plan) -> Bool {
  change(current => current.replace_as_seen(seen, other))
}

pub fn step_back() {
  @slot.read_again()
  var current = copy @family
  if @history.undo(edit current) { @slot.set(current) }
}

pub fn step_forward() {
  @slot.read_again()
  var current = copy @family
  if @history.redo(edit current) { @slot.set(current) }
}
