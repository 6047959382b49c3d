import ./fixtures { family, march, moves_of }

fn stroke(children: List<Int>, first: Int, last: Int, to: Home) -> Stroke {
  Stroke { children, span: days.between(march(first), march(last)), to }
}

test "a stroke proposes only the nights that would change, and can take them back" {
  var ours = Plan { agreement: family(), next_id: 3 }
  other = ours.propose(none, moves_of([2], march(1), march(1), :b))
  id = stroke([1], 6, 9, :b).propose(edit ours, none)
  expect ours.proposals[1].moves == moves_of([1], march(6), march(7), :b)
  expect stroke([1, 2], 7, 7, :a).propose(edit ours, id) == id
  expect ours.proposals[1].moves == moves_of([1], march(6), march(6), :b)
  _ = stroke([1], 1, 7, :a).propose(edit ours, id)
  expect ours.proposals.map(it => it.id) == [other]
}
