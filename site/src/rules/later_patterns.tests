import ./fixtures { homes_from, in_2027, plan_of, stepped_up, weekend_family, year_count }
import ./pattern { Cycle, Home, Preset, mirrored }
import ./samples { Offset, Sample, Step, Who, night_at }

fn new_from(first: Int, cycle: Cycle, choice: Choice = :all) -> Change {
  pattern = Pattern { start: in_2027(3, 1), cycle }
  PatternDraft { choice, first: days.date_of(first), pattern }.finish() else panic("no such night")
}

fn moved(child: Child, from: Night, to: Int) -> Change {
  PatternDraft {
    choice: :one(child),
    replaces: from,
    first: days.date_of(to),
    pattern: child.later[from],
  }.finish() else panic("no such night")
}

fn once_saved(agreed: Agreement, change: Change) -> Agreement {
  var family = plan_of(agreed)
  expect save(edit family, agreed.children, change)
  family.agreement
}

test "a pattern that begins on a Wednesday has that week first, and keeps its weeks when it's moved" {
  sam_first = mirrored(Preset.weeks_from_monday.cycle())
  mia = weekend_family().children[0]
  agreed = once_saved(weekend_family(), new_from(in_2027(9, 8), sam_first, choice: :one(mia)))
  expect homes_from(agreed, 0, in_2027(9, 5), 22) == "aaabbbbbaaaaaaabbbbbbb"
  expect [0, 1].map(child => year_count(agreed, child, 2027)) == [(270, 95), (313, 52)]

  later = once_saved(agreed, moved(agreed.children[0], in_2027(9, 8), in_2027(9, 15)))
  expect homes_from(later, 0, in_2027(9, 5), 22) == "aaaaaaaaaaaaaaabbbbbbb"
  expect year_count(later, 0, 2027) == (275, 90)
}

test "a pattern can begin on the first or the last night of the calendar, and on none outside it" {
  (weeks, ends) = (Preset.weeks_from_monday.cycle(), days.all_years)
  expect homes_from(once_saved(weekend_family(), new_from(ends.first, weeks)), 0, ends.first, 10)
    == "aabbbbbbba"
  expect homes_from(
    once_saved(weekend_family(), new_from(ends.last, mirrored(weeks))),
    0,
    ends.last - 1,
    2,
  ) == "ab"
  pattern = Pattern { start: in_2027(3, 1), cycle: weeks }
  for first in [none, some(days.date_of(ends.first - 1)), some(days.date_of(ends.last + 1))] {
    expect PatternDraft { first, pattern }.finish() is none
  }
}

test "a first night that one child has already is refused for both, whether it's new or moved" {
  var family = Plan { agreement: fixtures.with_summer_weekends(), next_id: 3 }
  remove(edit family, 1, in_2027(6, 7))
  before = copy family
  children = before.agreement.children
  change = each(
    new_from(in_2027(6, 7), List.filled(7, Home.b)),
    moved(children[1], in_2027(9, 6), in_2027(6, 7)),
  )
  expect change.refusal(children, children) == :taken(["Leo"])
  expect not save(edit family, children, change) and family == before
}

test "a form is overtaken just when a child whom it's for, or their patterns, have changed" {
  opened = stepped_up().children
  var now = copy opened
  (what, is_for_all) = (each(0..6), each(true, false))
  match what {
    0 => now[1].pattern = now[1].pattern.a_week_later()
    1 => now[1].later.clear()
    2 => _ = now.pop()
    3 => now.push(Child { ..now[0], id: 3, name: "Kit" })
    4 => now[1].name = "Ada"
    else => now[0] = Child { ..now[0], name: "MIA", goes_to_school: false }
  }

  whom: Choice = if is_for_all { :all } else { :one(opened[0]) }
  change = new_from(in_2027(6, 7), List.filled(7, Home.b), choice: whom)
  expect change.refusal(opened, now)
    == if is_for_all and what < 5 { some(Refusal.overtaken) } else { none }
  now[0].name = "Amelia"
  expect change.refusal(opened, now) == if is_for_all { Refusal.overtaken } else { :gone }
}

// This lays each pattern over all the nights from its first on, earliest first.
fn painted(original: Pattern, later: List<(Int, Pattern)>, nights: [Int]) -> List<Home> {
  var homes = nights.map(night => original.home(night))
  for (first, pattern) in later.sorted_by(it => it.0) {
    for i, night in nights {
      if night >= first { homes[i] = pattern.home(night) }
    }
  }

  homes
}

type Edit = add(Step) | move(Who, Who, Offset) | remove(Who, Who)

test "after any edits, a night has its holiday or swap, or else the latest pattern that has begun" (
  sample: Sample,
  edits: [Edit; 5],
) {
  var family = sample.plan()
  was = copy family.agreement
  var model = was.children.map(child => child.later.map((first, it) => (Int(first), it)))
  for step in edits {
    children = copy family.agreement.children
    match step {
      :add(new) => {
        first = night_at(new.from)
        affected = [0, 1, 2].filter(i => (new.only else i + 1) == i + 1)
        is_free = affected.all(i => model[i].all(it => it.0 != first))
        expect save(
          edit family,
          children,
          new_from(
            first,
            new.preset.cycle(),
            choice: Choice.of(new.only.map(it => Int(it)), children),
          ),
        ) == is_free
        if is_free {
          for i in affected { model[i].push((first, new.pattern())) }
        }
      }
      :move(who, which, offset) => {
        (from, to) = (model[who - 1].get(which - 1)?.0 else continue, night_at(offset))
        is_free = to == from or model[who - 1].all(it => it.0 != to)
        expect save(edit family, children, moved(children[who - 1], from, to)) == is_free
        if is_free { model[who - 1][which - 1].0 = to }
      }
      :remove(who, which) => if which <= model[who - 1].size {
        remove(edit family, who, model[who - 1].remove(which - 1).0)
      }
    }
  }

  nights = days.between(night_at(32) - 14, night_at(31) + 28).nights()
  for i, child in was.children {
    for at, home in painted(child.pattern, model[i], nights) {
      before = was.place(child, nights[at])
      expect family.agreement.place(family.agreement.children[i], nights[at]).home
        == if before.layer == :pattern { home } else { before.home }
    }
  }
}
