// Changes to a plan's children and holidays.
import ./agreement { Agreement, Child, Parents }
import ./holiday { Holiday }
import ./pattern { Pattern }
import ./plan { Plan }

pub fn new_family(parents: Parents, children: [Text], pattern: Pattern) -> Plan {
  var family = Plan { agreement: Agreement { parents, children: [] }, next_id: 1 }
  for name in children { add_child(edit family, name, pattern) }

  family
}

pub fn add_child(edit family: Plan, name: Str, pattern: Pattern) {
  id = family.new_id()
  family.agreement.children.push(Child { id, name, pattern })
}

// A holiday that isn't in the plan goes above any longer one, so that Christmas isn't lost under
// the winter break.
pub fn save_holiday(edit family: Plan, holiday: Holiday) {
  if family.agreement.holidays.find_where(it => it.id == holiday.id) is some(at) {
    family.agreement.holidays[at] = holiday
    return
  }

  id = family.new_id()
  edit holidays = family.agreement.holidays
  longer = holidays.find_where(it => longest(it) > longest(holiday))
  holidays.insert(longer else holidays.size, Holiday { ..holiday, id })
}

fn longest(holiday: Holiday) -> Int {
  max(holiday.timing.nights, holiday.timing.exceptions.map((_, span) => span.size()).max() else 0)
}
