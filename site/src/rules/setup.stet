// Changes to a plan's children and holidays.
import unicode
import ./agreement { Agreement, Child, LaterPatterns, Parents }
import ./child_removal
import ./choice { Choice }
import ./days { Night }
import ./holiday { Holiday, is_for }
import ./holiday_draft { HolidayDraft }
import ./pattern { Home, Pattern }
import ./plan { Plan }

pub fn new_family(parents: Parents, children: [Text], pattern: Pattern) -> Plan {
  claim result.agreement.swaps.is_empty() and result.has_sound_ids()
  claim children.is_empty() or result.is_readable()

  var family = Plan { agreement: Agreement { parents, children: [] }, next_id: 1 }
  for name in children { add_child(edit family, name, pattern) }

  family
}

pub fn add_child(edit family: Plan, name: Str, pattern: Pattern, later: LaterPatterns = Map()) {
  id = family.new_id()
  family.agreement.children.push(Child { id, name, pattern, later })
}

// Whether a child has the same home in both agreements on a night, and for the same reason.
spec fn stays(was: Agreement, now: Agreement, child: Child, night: Night) -> Bool {
  now.place(child, night) == was.place(child, night)
}

// Takes a child's own holidays and swaps too. A plan always keeps one child.
pub fn remove_child(edit family: Plan, id: Int) {
  spec was = old family
  claim if was.has_sound_ids() { family.has_sound_ids() }
  claim if was.is_readable() { family.is_readable() }
  claim if was.agreement.children.size <= 1 {
    identical(family, was)
  } else {
    identical(family.agreement.children, was.agreement.children.filter(it => it.id != id))
  }

  // The other children keep every night, whether it's agreed or proposed.
  claim every child in family.agreement.children {
    every night: Night { stays(was.agreement, family.agreement, child, night) }
  }

  claim every proposal in was.proposals {
    every key, home in proposal.moves {
      key.0 == id
        or any it in family.proposals { it.id == proposal.id and it.moves.get(key) == home }
    }
  }

  claim every it in family.proposals {
    every key, home in it.moves {
      any proposal in was.proposals { proposal.id == it.id and proposal.moves.get(key) == home }
    }
  }

  if family.agreement.children.size <= 1 { return }
  child_removal.remove_child(edit family.agreement, id)
  prove if was.has_sound_ids() { was.agreement.children.count(it => it.id == id) <= 1 }
  for edit proposal in family.proposals { proposal.moves.retain((key, _) => key.0 != id) }

  family.proposals.retain(proposal => not proposal.moves.is_empty())
}

// Someone who puts their own name in the example has made it theirs.
pub fn rename_parent(edit family: Plan, home: Home, name: Str) {
  family.is_example = false
  match home {
    :a => family.agreement.parents.a = name
    :b => family.agreement.parents.b = name
  }
}

// A summary would be ambiguous if two parents, or two children, had the same name.
pub fn name_problem(name: Str, others: [Text]) -> Text? {
  if name.is_blank() { return "A name can't be blank." }
  if others.any(other => unicode.name_key(other) == unicode.name_key(name)) {
    return "“{name.trim()}” is used twice. Please give each person a different name."
  }

  none
}

pub fn family_problem(parents: Parents, children: [Text]) -> Text? {
  groups: List<List<Text>> = [[parents.a, parents.b], children]
  for names in groups {
    for i, name in names {
      if name_problem(name, names[..i]) is some(problem) { return problem }
    }
  }

  if children.is_empty() { "Name at least one child." } else { none }
}

// Why the form would refuse this agreement's names.
pub fn names_problem(agreed: Agreement) -> Text? {
  family_problem(agreed.parents, agreed.children.map(it => it.name))
}

pub type Conflict = changed | gone

// Why a form can't be saved, if another tab has overtaken it. `opened` is the agreement when the
// form appeared.
pub fn holiday_conflict(agreed: Agreement, opened: Agreement, draft: HolidayDraft) -> Conflict? {
  claim if result is none and draft.choice.only() is some(id) {
    draft.choice is :one(chosen)
      and any child in agreed.children { child.id == id and child.name_key() == chosen.name_key() }
  }

  was: read Holiday? = opened.holidays.first_where(it => it.id == draft.id)
  if agreed.holidays.first_where(it => it.id == draft.id) != was { return :changed }

  // One that looks the same may now be another child's. One that was nobody's can be given a child.
  owner = Choice.of(was?.only, opened.children)
  if owner is :one(_) and owner.has_gone(agreed.children) { return :changed }

  if draft.choice.has_gone(agreed.children) { :gone } else { none }
}

// A holiday that isn't in the plan goes above any longer one, so that Christmas isn't lost under
// the winter break.
pub fn save_holiday(edit family: Plan, holiday: Holiday) {
  spec was = (old family).agreement
  spec replaced = was.holidays.first_where(it => it.id == holiday.id)
  claim identical(family.agreement, Agreement { ..was, holidays: family.agreement.holidays })
  claim any it in family.agreement.holidays { identical(it, Holiday { ..holiday, id: it.id }) }

  // A night moves only if this holiday has it, or had it before it was edited.
  claim every child in was.children {
    every night: Night {
      if holiday.home(child.id, night) is none and replaced?.home(child.id, night) is none {
        stays(was, family.agreement, child, night)
      }
    }
  }

  // One child's holiday leaves the others alone.
  claim every child in was.children {
    if not is_for(holiday, child.id) and not (replaced is some(it) and is_for(it, child.id)) {
      every night: Night { stays(was, family.agreement, child, night) }
    }
  }

  if family.agreement.holidays.find_where(it => it.id == holiday.id) is some(at) {
    family.agreement.holidays[at] = holiday
    return
  }

  id = family.new_id()
  edit holidays = family.agreement.holidays
  longer = holidays.find_where(it => longest(it) > longest(holiday))
  holidays.insert(longer else holidays.size, Holiday { ..holiday, id })
}

pub fn remove_holiday(edit family: Plan, id: Int) {
  spec was = (old family).agreement
  claim identical(family.agreement, Agreement {
    ..was,
    holidays: was.holidays.filter(it => it.id != id),
  })

  claim every child in was.children {
    every night: Night {
      if every it in was.holidays { it.id != id or it.home(child.id, night) is none } {
        stays(was, family.agreement, child, night)
      }
    }
  }

  family.agreement.holidays.retain(it => it.id != id)
}

fn longest(holiday: Holiday) -> Int {
  max(holiday.timing.nights, holiday.timing.exceptions.map((_, span) => span.size()).max() else 0)
}
