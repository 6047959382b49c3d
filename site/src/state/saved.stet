// The plan, which is kept in this browser. Every change to it goes through this file.
import storage
import extra/undo
import ../rules/example
import ../rules/exchange
import ../rules/plan { Plan }
import ./today

var history = undo.History<Plan>.new(max_steps: 200)

// Undoing past another tab's change would erase it.
live slot = storage.slot(
  "plan",
  example.family(today.night),
  from_text: exchange.from_text,
  on.outside_change: @history.clear(),
)

pub live family = @slot.value
pub live agreement = @family.agreement
pub live parents = @agreement.parents
pub live is_empty = @slot.found is none
pub live is_unreadable = @slot.is_unreadable
pub live can_undo = @history.can_undo()
pub live can_redo = @history.can_redo()

pub fn change<R: Owned>(make_change: pure fn(edit Plan) -> R) -> R {
  @slot.read_again()
  before = copy @family
  answer = @slot.change(make_change)
  if @family != before { @history.record(before) }
  answer
}

pub fn replace_with(other: Plan) { change(current => current = other) }

pub fn step_back() {
  @slot.read_again()
  var current = copy @family
  if @history.undo(edit current) { @slot.set(current) }
}

pub fn step_forward() {
  @slot.read_again()
  var current = copy @family
  if @history.redo(edit current) { @slot.set(current) }
}
