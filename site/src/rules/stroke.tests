import ./fixtures { family, march, moves_of }
import ./review
import ./samples { Offset, Sample, Who, night_at, proposed_in }

fn stroke(children: List<Int>, first: Int, last: Int, to: Home?) -> Stroke {
  Stroke { children, span: days.between(march(first), march(last)), to }
}

// Sam has 8 and 9 March already.
test "a stroke proposes a whole stay, which goes when its last change is taken back" {
  var ours = Plan { agreement: family(), next_id: 3 }
  other = ours.propose(none, moves_of([2], march(1), march(1), :b))
  id = stroke([1], 6, 9, :b).propose(edit ours, none)
  expect ours.proposals[1].moves == moves_of([1], march(6), march(9), :b)
  expect stroke([1, 2], 6, 6, none).propose(edit ours, id) == id
  expect ours.proposals[1].moves == moves_of([1], march(7), march(9), :b)
  _ = stroke([1], 1, 7, none).propose(edit ours, id)
  expect ours.proposals.map(it => it.id) == [other]
}

test "taking back one stay leaves another whole, even for a child whom it doesn't move" {
  var agreed = family()
  agreed.children[1].pattern.cycle = List.filled(7, Home.b)
  kept = moves_of([1, 2], march(20), march(23), :b)
  both = stroke([1, 2], 6, 9, :b).apply(agreed, kept)
  expect stroke([1], 6, 7, none).apply(agreed, both) == kept
}

test "a drag proposes a change, and another over the same nights takes it all back" (
  sample: Sample,
  only: Who?,
  ends: [Offset; 2],
  is_backward: Bool,
) {
  plan = sample.plan()
  (agreed, from, until) = (plan.agreement, night_at(ends[0]), night_at(ends[1]))
  children: List<Int> = if only is some(id) { [id] } else { [1, 2, 3] }
  clearing = Stroke { children, span: days.between(from, until), to: none }
  before = clearing.apply(agreed, proposed_in(plan))

  proposed = Stroke.of_drag(agreed, before, only, from, until).apply(agreed, before)
  expect review.of(agreed, proposed) != review.of(agreed, before)
  (start, end) = if is_backward { (until, from) } else { (from, until) }
  expect Stroke.of_drag(agreed, proposed, only, start, end).apply(agreed, proposed) == before
}
