import ../rules/agreement { Moves }
import ../rules/fixtures { family, march, march_holiday, moves_of }
import ../rules/holiday { Holiday }
import ../rules/pattern { Home, mirrored }
import ../rules/samples { Sample, proposed_in }

fn all_lines(agreed: agreement.Agreement, moves: Moves) -> List<Text> {
  found = review.of(agreed, moves) else return []
  Topic.all.flat_map(topic => lines(topic, agreed.parents, found))
}

test "a summary gives every effect of a proposal" {
  var agreed = family()
  agreed.holidays.push(march_holiday("Fair", 7, 1, :always(:a)))
  expect all_lines(agreed, moves_of([2], march(5), march(7), :b)) == [
    "Fri 5 Mar to Sun 7 Mar 2027 (3 nights): Leo with Sam",
    "Fair",
    "Mia in 2027: 182 with Alex (unchanged), 183 with Sam (unchanged)",
    "Leo in 2027: 179 with Alex (now 182), 186 with Sam (now 183)",
    "Fri 5 Mar: Leo to Sam, at school",
    "Mon 8 Mar: Leo to Sam, at school",
    "Fri 5 Mar: Sam collects Leo",
    "Leo away from Alex for 10 nights, 5–14 Mar",
    "5–7 Mar: in different homes",
  ]
}

test "a summary says when a handover is in person, and when siblings are together again" {
  var agreed = family()
  agreed.holidays.push(Holiday { ..march_holiday("Camp", 6, 2, :always(:b)), only: 2 })
  expect all_lines(agreed, moves_of([1], march(6), march(7), :b))[3..] == [
    "Sat 6 Mar: Mia to Sam, in person",
    "Mon 8 Mar: Mia to Sam, at school",
    "Mia away from Alex for 9 nights, 6–14 Mar",
    "6–7 Mar: no longer apart",
  ]
}

test "a proposal over New Year has a count for each year" {
  eve = days.day_of(2027, 12, 31)
  expect all_lines(family(), moves_of([1, 2], eve, eve + 2, :a))[1..3] == [
    "Mia and Leo in 2027: 183 with Alex (now 182), 182 with Sam (now 183)",
    "Mia and Leo in 2028: 184 with Alex (now 182), 182 with Sam (now 184)",
  ]
}

fn handover_dates(moves: Moves) -> List<Text> {
  found = review.of(family(), moves) else return []
  [Topic.added_handovers, :removed_handovers]
    .flat_map(topic => lines(topic, family().parents, found))
    .map(line => "{line.cut(':').0}")
}

test "handovers have their years just when they and the nights aren't all in one" {
  eve = days.day_of(2027, 12, 31)
  expect handover_dates(moves_of([1], eve - 1, eve - 1, :a)) == ["Thu 30 Dec", "Fri 31 Dec"]
  expect handover_dates(moves_of([1], eve, eve, :a)) == ["Fri 31 Dec 2027", "Sat 1 Jan 2028"]
  expect handover_dates(moves_of([1], eve, eve + 2, :a)) == ["Fri 31 Dec 2027", "Mon 3 Jan 2028"]
}

test "it reads the same whichever parent was entered first" {
  var mirror = family()
  mirror.parents = Parents { a: "Sam", b: "Alex" }
  for edit child in mirror.children { child.pattern.cycle = mirrored(child.pattern.cycle) }
  (first, to) = (march(each(1..=14)), each(Home.a, Home.b))
  expect all_lines(mirror, moves_of([1], first, first + 9, to.other()))
    == all_lines(family(), moves_of([1], first, first + 9, to))
}

test "the signed sheet has a line for all that was found, and one count for each child and year" (
  sample: Sample,
) {
  plan = sample.plan()
  found = review.of(plan.agreement, proposed_in(plan)) else return
  effect = found.impact
  sheet = Summary(plan.agreement.parents, "", found, march(1))
  sizes: List<Int> = [
    effect.blocks.size,
    effect.holidays.size,
    found.counts.size,
    effect.added.size,
    effect.removed.size,
    effect.collections.size,
    effect.stretches.size,
    (effect.parted + effect.reunited).sum(it => days.runs_of(it.nights).size),
  ]
  expect sheet.sections.map(it => it.lines.count(line => line != "None")) == sizes
  expect sheet.plain_text().lines().count(line => line.starts_with("- "))
    == sizes.sum(it => max(it, 1))

  years = Set.of(proposed_in(plan).keys().map(key => days.year_of(key.1)))
  expect found.counts.sum(it => it.children.size) == 3 * years.size
  expect found.counts == found.counts.sorted_by(it => it.year)
}
