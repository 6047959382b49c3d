// Generated families, whose later patterns, holidays, swaps and proposal all fall in the six weeks
// around New Year 2028, so that they often overlap.
import ./agreement { Agreement, Moves, Parents }
import ./days { Span }
import ./holiday { Holiday, School, Sharing }
import ./pattern { Home, Pattern, Preset }
import ./plan { Plan }
import ./setup
import ./stroke { Stroke }
import ./timing { Timing }

pub type Offset = Int where 0 <= it < 42
type Few = Int where 1 <= it <= 12
pub type Who = Int where 1 <= it <= 3

// Offset 0 is 21 December 2027, and the last few wrap round to the days before it.
pub fn night_at(offset: Offset) -> Int { days.day_of(2027, 12, 11) + (offset + 10) % 42 }

data Drag { only: Who?, from: Offset, nights: Few, to: Home }
data Break { only: Who?, from: Offset, nights: Few, sharing: Sharing, school: School }
pub data Step { only: Who?, from: Offset, preset: Preset }

pub fn Step.pattern(self) -> Pattern {
  Pattern { start: days.monday_of(night_at(@from)), cycle: @preset.cycle() }
}

pub data Sample {
  children: [(Preset, Bool); 3],
  steps: [Step?; 3],
  holidays: [Break; 3],
  swaps: [Drag; 2],
  proposal: [Drag; 3],
}

const names: List<Text> = ["Mia", "Leo", "Ada"]

// The orders in which the children can have been added, which give them their ids.
pub const orders: List<List<Who>> = [
  [1, 2, 3],
  [1, 3, 2],
  [2, 1, 3],
  [2, 3, 1],
  [3, 1, 2],
  [3, 2, 1],
]

fn id_of(who: Who, order: [Who]) -> Int { (order.find(who) else panic("no such child")) + 1 }

fn Drag.stroke(self, order: [Who]) -> Stroke {
  first = night_at(@from)
  children: List<Int> = if @only is some(who) { [id_of(who, order)] } else { [1, 2, 3] }
  Stroke { children, span: Span { first, last: first + @nights - 1 }, to: @to }
}

fn Break.holiday(self, name: Text, order: [Who]) -> Holiday {
  date = days.date_of(night_at(@from))
  timing = Timing { anchor: :date(date.month, date.day), nights: @nights }
  only = @only.map(who => id_of(who, order))
  Holiday { name, timing, sharing: @sharing, school: @school, only }
}

// The proposal is drawn before the swaps are agreed, so they may have overtaken some of its nights.
pub fn Sample.plan(self, order: List<Who> = [1, 2, 3]) -> Plan {
  weekly = Pattern { start: days.day_of(2027, 3, 1), cycle: Preset.weeks_from_monday.cycle() }
  var family =
    setup.new_family(Parents { a: "Alex", b: "Sam" }, order.map(who => names[who - 1]), weekly)
  for i, who in order {
    (preset, goes_to_school) = @children[who - 1]
    family.agreement.children[i].pattern.cycle = preset.cycle()
    family.agreement.children[i].goes_to_school = goes_to_school
    for step in @steps.filter_map(it => it).filter(it => (it.only else who) == who) {
      family.agreement.children[i].later[night_at(step.from)] = step.pattern()
    }
  }

  for i, it in @holidays {
    setup.save_holiday(edit family, it.holiday("Break {i}", order))
  }

  var id: Int? = none
  for drag in @proposal { id = drag.stroke(order).propose(edit family, id) }
  for drag in @swaps {
    swap = drag.stroke(order).propose(edit family, none)
    family.agree(swap, night_at(0))
  }

  family
}

pub fn proposed_in(family: Plan) -> Moves { family.proposals.first()?.moves else Moves() }

// What's agreed once the sample's proposal is, with these nights.
pub fn once_agreed(family: Plan, moves: Moves) -> Agreement {
  var changed = copy family
  id = changed.propose(family.proposals.first()?.id, moves)
  changed.agree(id, night_at(0))
  changed.agreement
}
