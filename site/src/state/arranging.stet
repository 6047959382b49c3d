// Changes to the standing agreement: its names, its patterns and its holidays.
import extra/sortable
import widgets/toasts
import ../rules/agreement { Agreement, Child }
import ../rules/days { Night }
import ../rules/holiday { Holiday }
import ../rules/holiday_draft { HolidayDraft, Mistake }
import ../rules/later_patterns { Change }
import ../rules/pattern { Home, Pattern }
import ../rules/plan { Plan }
import ../rules/setup
import ../words/phrases
import ./proposing
import ./saved

// Tells the person, if another tab has got there first.
fn change_setup(make_change: pure fn(edit Plan)) -> ignorable Bool {
  if saved.change_setup(make_change) { return true }
  ask_to_try_again()
  false
}

fn ask_to_try_again() {
  toasts.show("The calendar changed in another tab. Please try again.", kind: :warning)
}

// Tells the person why, if a name can't be used.
fn accepts(name: Str, others: [Text]) -> Bool {
  problem = setup.name_problem(name, others) else return true
  toasts.show(problem, kind: :warning)
  false
}

pub fn rename_parent(home: Home, name: Str) {
  if not accepts(name, ["{saved.parents.name(home.other())}"]) { return }
  change_setup(family => setup.rename_parent(edit family, home, name.trim()))
}

fn change_child(id: Int, change: pure fn(edit Child)) -> ignorable Bool {
  change_setup(family => {
    if edit family.agreement.children.first_where(it => it.id == id) is some(child) {
      change(edit child)
    }
  })
}

pub fn rename_child(child: Child, name: Str) {
  others = saved.agreement.children.filter(it => it.id != child.id).map(it => it.name)
  if accepts(name, others) and change_child(child.id, it => it.name = name.trim()) {
    proposing.follow_child(child)
  }
}

pub fn set_pattern(id: Int, pattern: Pattern) { change_child(id, child => child.pattern = pattern) }
pub fn set_school(id: Int, goes: Bool) { change_child(id, child => child.goes_to_school = goes) }

pub fn copy_patterns(id: Int, sibling: Child) {
  change_child(id, child => child = Child {
    ..child,
    pattern: sibling.pattern,
    later: sibling.later,
  })
}

// Returns false if it wasn't saved.
pub fn save_later_pattern(opened: [Child], change: Change) -> Bool {
  saved.catch_up()
  if change.refusal(opened, saved.agreement.children) is not none { return false }
  change_setup(family => _ = later_patterns.save(edit family, opened, change))
}

pub fn remove_later_pattern(child: Child, first: Night) {
  if not change_setup(family => later_patterns.remove(edit family, child.id, first)) { return }
  toasts.show("{phrases.later_pattern(child.name, first)} is removed. Undo brings it back.")
}

// A new child starts with the first one's patterns. Returns false if they weren't added.
pub fn add_child(name: Str) -> Bool {
  if not accepts(name, saved.agreement.children.map(it => it.name)) { return false }
  first = copy saved.agreement.children[0]
  change_setup(
    family => setup.add_child(edit family, name.trim(), first.pattern, later: first.later)
  )
}

pub fn remove_child(child: Child) {
  saved.catch_up()
  if saved.has_gone(:one(child)) { return ask_to_try_again() }
  saved.remove_child(child.id)
  proposing.follow_child(child)
  toasts.show("{child.name} is removed from the calendar. Undo reverses that.")
}

// Returns false if it wasn't saved.
pub fn save_holiday(opened: Agreement, draft: HolidayDraft) -> Bool {
  holiday = draft.finish() catch Mistake(_) { return false }
  saved.catch_up()
  if setup.holiday_conflict(saved.agreement, opened, draft) is not none { return false }
  change_setup(family => setup.save_holiday(edit family, holiday))
}

pub fn move_holiday(move: sortable.Move<Int>) {
  change_setup(family => move.apply(edit family.agreement.holidays, it => it.id))
}

pub fn remove_holiday(holiday: Holiday) {
  if not change_setup(family => setup.remove_holiday(edit family, holiday.id)) { return }
  toasts.show("{holiday.name} is removed. Undo brings it back.")
}
