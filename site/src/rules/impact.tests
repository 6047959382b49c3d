import ./agreement { Agreement }
import ./fixtures { family, in_march, march, march_holiday, moves_of }

fn impact_of(moves: Moves, agreed: Agreement = family()) -> Impact {
  Impact(timeline.of_all(agreed, in_march(-30, 60)), moves)
}

fn mia_and_leo(night: Int) -> Siblings { Siblings { one: 0, other: 1, nights: [night] } }

test "starting a week early moves its handover from school to Saturday" {
  both: List<Text> = ["Mia", "Leo"]
  expect impact_of(moves_of([1, 2], march(6), march(7), :b)) == Impact {
    blocks: [Block { span: in_march(6, 7), to: :b, children: both }],
    added: [Handover { day: march(6), to: :b, is_at_school: false, children: both }],
    removed: [Handover { day: march(8), to: :b, is_at_school: true, children: both }],
    stretches: [Stretch { from: :a, span: in_march(6, 14), children: both }],
  }
}

test "one child's midweek night adds two handovers and a collection, and parts the siblings" {
  impact = impact_of(moves_of([2], march(3), march(3), :b))
  expect impact.added.map(it => (it.day, it.to)) == [(march(3), Home.b), (march(4), Home.a)]
  expect impact.removed == []
  expect impact.collections == [Collection { day: march(3), by: :b, children: ["Leo"] }]
  expect impact.parted == [mia_and_leo(march(3))] and impact.reunited == []
}

test "a holiday is named only when one of its nights would move" {
  var agreed = family()
  agreed.holidays.push(march_holiday("Mia's birthday", 3, 1, :always(:b)))
  agreed.holidays[0].only = 1
  expect impact_of(moves_of([1], march(3), march(3), :a), agreed).holidays == ["Mia's birthday"]
  leo_joins = impact_of(moves_of([1, 2], march(3), march(3), :b), agreed)
  expect leo_joins.holidays == [] and leo_joins.reunited == [mia_and_leo(march(3))]
}

expect impact_of(Moves()) == Impact {}
expect impact_of(moves_of([1, 2], march(1), march(7), :a)) == Impact {}
