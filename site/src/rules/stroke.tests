import ./fixtures { family, march, moves_of }
import ./review
import ./samples { Offset, Sample, Who, night_at, proposed_in }

fn stroke(children: List<Int>, first: Int, last: Int, to: Home) -> Stroke {
  Stroke { children, span: days.between(march(first), march(last)), to }
}

test "a stroke proposes only the nights that would change, and can take them back" {
  var ours = Plan { agreement: family(), next_id: 3 }
  other = ours.propose(none, moves_of([2], march(1), march(1), :b))
  id = stroke([1], 6, 9, :b).propose(edit ours, none)
  expect ours.proposals[1].moves == moves_of([1], march(6), march(7), :b)
  expect stroke([1, 2], 7, 7, :a).propose(edit ours, id) == id
  expect ours.proposals[1].moves == moves_of([1], march(6), march(6), :b)
  _ = stroke([1], 1, 7, :a).propose(edit ours, id)
  expect ours.proposals.map(it => it.id) == [other]
}

test "a drag proposes a change, and another over the same nights takes it all back" (
  sample: Sample,
  only: Who?,
  ends: [Offset; 2],
  is_backward: Bool,
) {
  plan = sample.plan()
  (agreed, from, until) = (plan.agreement, night_at(ends[0]), night_at(ends[1]))
  var before = proposed_in(plan)
  before.retain((key, _) => key.0 != (only else key.0) or not days.between(from, until).has(key.1))

  proposed = Stroke.of_drag(agreed, before, only, from, until).apply(agreed, before)
  expect review.of(agreed, proposed) != review.of(agreed, before)
  (start, end) = if is_backward { (until, from) } else { (from, until) }
  expect Stroke.of_drag(agreed, proposed, only, start, end).apply(agreed, proposed) == before
}
