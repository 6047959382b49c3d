import ./common_holidays { Common }
import ./days
import ./example
import ./fixtures { march, moves_of, swap_of }
import ./holiday { Holiday }
import ./matching { have_same_terms }
import ./review
import ./samples { Sample, proposed_in }
import ./setup
import ./timeline

test "a plan comes back from its link, unless that's cut short" {
  family = example.family(march(1))
  code = to_link_code(family)
  expect from_link_code(code) == family
  expect from_link_code(code.first_bytes(code.size - each(1..=8))) is none
}

test "a plan that the page couldn't work with is refused" {
  var family = example.family(march(1))
  match each(0..3) {
    0 => family.agreement.children.clear()
    1 => family.agreement.children[1].id = family.agreement.children[0].id
    else => family.next_id = 2
  }

  expect from_text(to_text(family)) is none and from_file(to_text(family)) is none
}

test "a swap that was saved without its unchanged nights is still read" {
  var family = example.family(march(1))
  family.agree(family.proposals[0].id, march(1))
  older = to_text(family).replace(`,"unchanged":[]`, "")
  expect older != to_text(family) and from_text(older) == family
}

// The page wrote this before it had later patterns or turns.
const older_plan = concat([
  `{"agreement":{"parents":{"a":"Alex","b":"Sam"},"children":[`,
  `{"id":1,"name":"Mia","pattern":{"start":20878,"cycle":`,
  `["a","a","a","a","a","a","a","b","b","b","b","b","b","b"]},"goes_to_school":true},`,
  `{"id":2,"name":"Leo","pattern":{"start":20878,"cycle":`,
  `["a","a","a","a","a","a","a","b","b","b","b","b","b","b"]},"goes_to_school":true}],"holidays":[`,
  `{"id":4,"name":"Fair","timing":{"anchor":{"date":[3,9]},"offset":0,"nights":1,"exceptions":[]},`,
  `"sharing":{"alternate":"b"},"school":"closed"},`,
  `{"id":3,"name":"Break","timing":{"anchor":{"date":[3,2]},"offset":0,"nights":3,"exceptions":[]},`,
  `"sharing":{"halves":"a"},"school":"closed"}],"swaps":[{"id":5,"title":"",`,
  `"moves":[[[2,20884],"b"]],"agreed_on":20878,"unchanged":[[[2,20885],"b"]]}]},`,
  `"proposals":[],"next_id":6,"is_example":false}`,
]).utf8_lossy()

test "a calendar, a file or a link from before opens with every night as it was" {
  for found in [
    from_text(older_plan),
    from_file(older_plan),
    from_link_code(codec.base64_url(older_plan)),
  ] {
    agreed = found?.agreement else panic("it was refused")
    expect [0, 1].map(child => fixtures.homes_from(agreed, child, march(1), 14))
      == ["abbaaaababbbbb", "abbaaabbabbbbb"]
  }
}

test "a link carries later patterns" {
  sent = Plan { agreement: fixtures.with_summer_weekends(), next_id: 3 }
  expect from_link_code(to_link_code(sent)) == sent
}

test "a link carries a break's turns, unless they have 0 or 29 nights" {
  var sent = Plan { agreement: fixtures.family(), next_id: 3 }
  sharing: holiday.Sharing = each(:turns(28, :b), :fixed_turns(28, :b))
  setup.save_holiday(edit sent, Holiday { ..Common.summer_break.holiday(), sharing })
  expect from_link_code(to_link_code(sent)) == sent
  for (nights, is_read) in [(0, false), (1, true), (29, false)] {
    expect (from_file(to_text(sent).replace("[28,", "[{nights},")) is not none) == is_read
  }
}

test "a proposal goes with the children's names, in whatever order they were added" (
  sample: Sample,
) {
  var ours = sample.plan(), theirs = sample.plan(order: samples.orders[each(0..6)])
  theirs.agreement.children[0].name = theirs.agreement.children[0].name.upper_ascii()
  expect have_same_terms(theirs.agreement, ours.agreement)
  expect take_proposals(edit ours, theirs) == 0
  ours.proposals.clear()
  expect take_proposals(edit ours, theirs) == 1
  expect proposed_in(ours) == proposed_in(sample.plan())
}

test "a link's nights for a child whom it doesn't have move none of ours" {
  var ours = Plan { agreement: fixtures.family(), next_id: 9 }
  var theirs = copy ours
  theirs.agreement.children[1].id = 3
  _ = theirs.propose(none, moves_of([1, 2], march(2), march(2), :b))
  expect take_proposals(edit ours, theirs) == 1
  expect proposed_in(ours) == moves_of([1], march(2), march(2), :b)
}

type Edit = add_child | remove_child | add_holiday(Common) | propose | agree | reopen | take_link

fn apply(edit family: Plan, change: Edit, sent: Plan) {
  first = copy family.agreement.children[0]
  match change {
    :add_child => setup.add_child(edit family, "Child {family.next_id}", first.pattern)
    :remove_child => setup.remove_child(edit family, first.id)
    :add_holiday(common) => setup.save_holiday(edit family, common.holiday())
    :propose => _ = family.propose(none, moves_of([first.id], march(6), march(9), :b))
    :agree => family.agree(family.proposals.last()?.id else return, march(1))
    :reopen => family.reopen(family.agreement.swaps.last()?.id else return)
    :take_link => _ = take_proposals(edit family, sent)
  }
}

test "a plan that was accepted can be changed, and then read from storage or a link" (
  sample: Sample,
  edits: [Edit; 5],
) {
  bits = each(8, 31, 32, 53, 63)
  sent = Plan { ..sample.plan(), next_id: Int.max_value() >> (63 - bits) }
  var family = from_link_code(to_link_code(sent)) else panic("the link was refused")
  for change in edits {
    apply(edit family, change, sent)
    expect from_text(to_text(family)) == family
    expect from_link_code(to_link_code(family)) is not none
  }
}

test "new ids change nothing else about a plan" (sample: Sample) {
  var sent = sample.plan()
  setup.remove_child(edit sent, each(1, 2))
  family = from_file(to_text(sent)) else panic("the file was refused")
  (was, now) = (sent.agreement, family.agreement)
  expect family.next_id == sent.used_ids().size + 1 and now.parents == was.parents
  expect now.holidays.map(it => it.name) == was.holidays.map(it => it.name)
  expect now.swaps.map(it => it.agreed_on) == was.swaps.map(it => it.agreed_on)
  expect review.of(now, proposed_in(family)) == review.of(was, proposed_in(sent))

  weeks = days.between(samples.night_at(32), samples.night_at(31) + 12)
  expect timeline.of_all(now, weeks).map(it => (it.name, it.entries))
    == timeline.of_all(was, weeks).map(it => (it.name, it.entries))
}

test "a child who's added later doesn't inherit what a file had for nobody" {
  var sent = Plan { agreement: fixtures.family(), next_id: 4 }
  setup.save_holiday(edit sent, Holiday {
    ..fixtures.march_holiday("Trip", 3, 3, :always(:b)),
    only: 6,
  })

  swap = sent.new_id()
  moves = moves_of([3, 5, 6], march(1), march(2), :b)
  sent.agreement.swaps.push(swap_of(moves, id: swap))

  var family = from_file(to_text(sent)) else panic("the file was refused")
  for name in ["Ada", "Kit"] {
    setup.add_child(edit family, name, sent.agreement.children[0].pattern)
  }

  for child in family.agreement.children {
    expect [1, 3].all(day => family.agreement.place(child, march(day)).home == :a)
  }
}
