// The made-up family that a first visit shows.
import ./agreement { Moves, Parents }
import ./common_holidays { Common }
import ./days { Night }
import ./pattern { Pattern, Preset }
import ./plan { Plan }
import ./setup

const holidays: List<Common> = [
  :spring_break, :mothers_day, :fathers_day, :summer_break, :summer_trips, :thanksgiving,
  :winter_break,
]

pub fn family(today: Night) -> Plan {
  monday = days.monday_of(today)
  pattern = Pattern { start: monday, cycle: Preset.two_two_five_five.cycle() }
  var example = setup.new_family(Parents { a: "Alex", b: "Sam" }, ["Mia", "Leo"], pattern)
  for common in holidays { setup.save_holiday(edit example, common.holiday()) }

  // The proposal is for a weekend that's soon enough to be on the first screen.
  var moves = Moves()
  for child in example.agreement.children {
    for night in monday + 18..=monday + 20 {
      moves[(child.id, night)] = example.agreement.place(child, monday + 18).home.other()
    }
  }

  id = example.propose(none, moves)
  example.rename(id, "Weekend of the wedding")
  Plan { ..example, is_example: true }
}
