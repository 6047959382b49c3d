import ./fixtures { family, march, moves_of }
import ./pattern { Home }

fn new_plan() -> Plan { Plan { agreement: family(), next_id: 3 } }

fn mia_on(plan: Plan, day: Int) -> Home {
  plan.agreement.place(plan.agreement.children[0], march(day)).home
}

test "a proposal counts from when it's agreed until it's reopened" {
  var plan = new_plan()
  id = plan.propose(none, moves_of([1], march(2), march(3), :b))
  expect mia_on(plan, 2) == :a
  plan.agree(id, march(1))
  expect [1, 2, 3, 4].map(day => mia_on(plan, day)) == [:a, :b, :b, :a]
  expect plan.proposals.is_empty()
  plan.reopen(id)
  expect plan.agreement == family() and plan.proposals.size == 1
}

test "agreeing twice makes one swap" {
  var plan = new_plan()
  id = plan.propose(none, moves_of([1], march(2), march(2), :b))
  plan.agree(id, march(1))
  plan.agree(id, march(1))
  expect plan.agreement.swaps.size == 1
}

test "a swap leaves out the nights that another has already moved" {
  var plan = new_plan()
  first = plan.propose(none, moves_of([1], march(2), march(3), :b))
  second = plan.propose(none, moves_of([1], march(3), march(4), :b))
  plan.agree(first, march(1))
  plan.agree(second, march(1))
  expect plan.agreement.swaps[1].moves == moves_of([1], march(4), march(4), :b)
}

test "changing a proposal that has been agreed meanwhile starts another" {
  var plan = new_plan()
  id = plan.propose(none, moves_of([1], march(2), march(2), :b))
  plan.agree(id, march(1))
  expect plan.propose(id, moves_of([1], march(5), march(5), :b)) != id
  expect mia_on(plan, 5) == :a
}

test "reopening a swap leaves the nights of the swaps before and after it" {
  var plan = new_plan()
  for (first, last, home) in [(1, 5, Home.b), (2, 4, Home.a), (3, 3, Home.b)] {
    id = plan.propose(none, moves_of([1], march(first), march(last), home))
    plan.agree(id, march(1))
  }

  expect [1, 2, 3, 4, 5, 6].map(day => mia_on(plan, day)) == [:b, :a, :b, :a, :b, :a]
  plan.reopen(4)
  expect [1, 2, 3, 4, 5, 6].map(day => mia_on(plan, day)) == [:b, :b, :b, :b, :b, :a]
  expect plan.proposals == [Proposal { id: 4, moves: moves_of([1], march(2), march(4), :a) }]
}
