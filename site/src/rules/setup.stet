// Changes to a plan's children and holidays.
import ./agreement { Agreement, Child, Parents }
import ./holiday { Holiday }
import ./pattern { Home, Pattern }
import ./plan { Plan }

pub fn new_family(parents: Parents, children: [Text], pattern: Pattern) -> Plan {
  var family = Plan { agreement: Agreement { parents, children: [] }, next_id: 1 }
  for name in children { add_child(edit family, name, pattern) }

  family
}

pub fn add_child(edit family: Plan, name: Str, pattern: Pattern) {
  id = family.new_id()
  family.agreement.children.push(Child { id, name, pattern })
}

// Takes a child's own holidays and swaps too. A plan always keeps one child.
pub fn remove_child(edit family: Plan, id: Int) {
  if family.agreement.children.size <= 1 { return }
  family.agreement.children.retain(child => child.id != id)
  family.agreement.holidays.retain(it => it.only != id)
  for edit swap in family.agreement.swaps { swap.moves.retain((key, _) => key.0 != id) }
  for edit proposal in family.proposals { proposal.moves.retain((key, _) => key.0 != id) }

  family.agreement.swaps.retain(swap => not swap.moves.is_empty())
  family.proposals.retain(proposal => not proposal.moves.is_empty())
}

// Someone who puts their own name in the example has made it theirs.
pub fn rename_parent(edit family: Plan, home: Home, name: Str) {
  family.is_example = false
  match home {
    :a => family.agreement.parents.a = name
    :b => family.agreement.parents.b = name
  }
}

// A summary would be ambiguous if two parents, or two children, had the same name.
pub fn name_problem(name: Str, others: [Text]) -> Text? {
  if name.is_blank() { return "A name can't be blank." }
  if others.any(other => other.trim().equals_no_case_ascii(name.trim())) {
    return "“{name.trim()}” is used twice. Please give each person a different name."
  }

  none
}

pub fn family_problem(parents: Parents, children: [Text]) -> Text? {
  groups: List<List<Text>> = [[parents.a, parents.b], children]
  for names in groups {
    for i, name in names {
      if name_problem(name, names[..i]) is some(problem) { return problem }
    }
  }

  if children.is_empty() { "Name at least one child." } else { none }
}

// A holiday that isn't in the plan goes above any longer one, so that Christmas isn't lost under
// the winter break.
pub fn save_holiday(edit family: Plan, holiday: Holiday) {
  if family.agreement.holidays.find_where(it => it.id == holiday.id) is some(at) {
    family.agreement.holidays[at] = holiday
    return
  }

  id = family.new_id()
  edit holidays = family.agreement.holidays
  longer = holidays.find_where(it => longest(it) > longest(holiday))
  holidays.insert(longer else holidays.size, Holiday { ..holiday, id })
}

fn longest(holiday: Holiday) -> Int {
  max(holiday.timing.nights, holiday.timing.exceptions.map((_, span) => span.size()).max() else 0)
}
