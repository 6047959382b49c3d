import ./common_holidays { Common }
import ./fixtures { family, march, moves_of }

test "a new holiday goes above longer ones, and an edited one stays where it is" {
  var ours = Plan { agreement: family(), next_id: 3 }
  for common in [Common.winter_break, :christmas, :easter] {
    save_holiday(edit ours, common.holiday())
  }

  var christmas = copy ours.agreement.holidays[0]
  christmas.timing.nights = 30
  save_holiday(edit ours, christmas)
  expect ours.agreement.holidays.map(it => "{it.name} {it.timing.nights}")
    == ["Christmas 30", "Easter 3", "Winter break 14"]
}

test "a child takes their own holidays and swaps with them" {
  var ours = Plan { agreement: family(), next_id: 3 }
  save_holiday(edit ours, Holiday { ..Common.easter.holiday(), only: 1 })
  save_holiday(edit ours, Common.christmas.holiday())
  id = ours.propose(none, moves_of([1], march(2), march(2), :b))
  ours.agree(id, march(1))
  remove_child(edit ours, 1)
  expect ours.agreement.holidays.map(it => it.name) == ["Christmas"]
  expect ours.agreement.swaps.is_empty()
}

test "a sibling keeps their part of a shared swap and proposal, and the last child stays" {
  var ours = Plan { agreement: family(), next_id: 3 }
  id = ours.propose(none, moves_of([1, 2], march(2), march(3), :b))
  ours.agree(id, march(1))
  _ = ours.propose(none, moves_of([1], march(4), march(4), :b))
  _ = ours.propose(none, moves_of([1, 2], march(5), march(5), :b))
  remove_child(edit ours, 1)
  remove_child(edit ours, 2)
  expect ours.agreement.children.map(it => it.name) == ["Leo"]
  expect ours.agreement.swaps.map(it => it.moves) == [moves_of([2], march(2), march(3), :b)]
  expect ours.proposals.map(it => it.moves) == [moves_of([2], march(5), march(5), :b)]
}

test "a reopened stay has no nights for a child who has been removed" {
  var ours = Plan { agreement: family(), next_id: 3 }
  id = ours.propose(none, moves_of([1, 2], march(6), march(9), :b))
  ours.agree(id, march(1))
  remove_child(edit ours, 1)
  ours.reopen(id)
  expect ours.proposals.map(it => it.moves) == [moves_of([2], march(6), march(9), :b)]
}

test "a name that only looks new is taken" {
  name = each("Zoe\u{308}", "ZOË", "Zoë\u{a0}")
  expect name_problem(name, ["Mia", "Zoë"]) is not none
  expect name_problem("Zoe", ["Mia", "Zoë"]) is none
}
