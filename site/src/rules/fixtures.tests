// A small family for the tests, whose nights are easy to work out by hand. Alex (a) has the weeks
// that begin on 1, 15 and 29 March 2027, and Sam (b) has those that begin on 8 and 22 March.
import time
import ./agreement { Agreement, Child, Moves, Parents, Swap }
import ./days { Span }
import ./holiday { Holiday, Sharing }
import ./pattern { Home, Pattern, Preset }
import ./plan { Plan, Proposal }
import ./timing { Timing }

pub fn march(day: Int) -> Int { days.day_of(2027, 3, 1) + day - 1 }

pub fn in_march(first: Int, last: Int) -> Span { days.between(march(first), march(last)) }

pub fn family() -> Agreement {
  weekly = Pattern { start: march(1), cycle: Preset.weeks_from_monday.cycle() }
  Agreement {
    parents: Parents { a: "Alex", b: "Sam" },
    children: [
      Child { id: 1, name: "Mia", pattern: weekly },
      Child { id: 2, name: "Leo", pattern: weekly },
    ],
  }
}

pub fn in_2027(month: time.Month, day: time.Day) -> Int { days.day_of(2027, month, day) }

// Both children are on alternate weekends, and Sam has 5 and 6 March 2027.
pub fn weekend_family() -> Agreement {
  var agreed = family()
  for edit child in agreed.children { child.pattern.cycle = Preset.alternate_weekends.cycle() }

  agreed
}

// They step up to alternate weeks on Monday 6 September 2027, and Alex has that week.
pub fn stepped_up() -> Agreement {
  var agreed = weekend_family()
  for edit child in agreed.children {
    child.later[in_2027(9, 6)] = Pattern {
      start: in_2027(9, 6),
      cycle: Preset.weeks_from_monday.cycle(),
    }
  }

  agreed
}

// Before that, Sam has every weekend from Monday 7 June.
pub fn with_summer_weekends() -> Agreement {
  var agreed = stepped_up()
  for edit child in agreed.children {
    child.later[in_2027(6, 7)] = Pattern {
      start: in_2027(6, 7),
      cycle: Preset.every_weekend.cycle(),
    }
  }

  agreed
}

// A letter for the child's home on each night.
pub fn homes_from(agreed: Agreement, child: Int, first: Int, nights: Int) -> Text {
  List
    .filled_by(nights, i => "{agreed.place(agreed.children[child], first + i).home.name}")
    .join("")
}

// The child's nights with Alex, and with Sam.
pub fn year_count(agreed: Agreement, child: Int, year: Int) -> (Int, Int) {
  whole = days.whole_year(year)
  homes = homes_from(agreed, child, whole.first, whole.size()).bytes
  (homes.count(it => it == 'a'), homes.count(it => it == 'b'))
}

pub fn march_holiday(name: Str, day: time.Day, nights: Int, sharing: Sharing) -> Holiday {
  Holiday { id: 100 + day, name, timing: Timing { anchor: :date(3, day), nights }, sharing }
}

pub fn moves_of(children: [Int], first: Int, last: Int, home: Home) -> Moves {
  var moves = Moves()
  for child in children {
    for night in first..=last { moves[(child, night)] = home }
  }

  moves
}

pub fn swap_of(moves: Moves, id: Int = 9, title: Text = "") -> Swap {
  Swap { id, title, moves, agreed_on: march(1) }
}

// A plan is refused unless its `next_id` is above all its ids. The tests choose theirs by hand, and
// the highest are those of `march_holiday`, which go up to 131.
const unused_id = 200

pub fn plan_of(agreed: Agreement, proposals: List<Proposal> = []) -> Plan {
  Plan { agreement: agreed, proposals, next_id: unused_id }
}
