// Each summary is compared with a plain look at the calendar before and after it's agreed, which
// uses no timeline.
import ./agreement { Child }
import ./pattern { Home }
import ./samples { Sample, once_agreed, proposed_in }

// This reaches well past the samples, and past any stretch that they could make.
const watched = days.between(days.day_of(2027, 9, 1), days.day_of(2028, 4, 30))

fn home(agreed: Agreement, child: Child, night: Int) -> Home { agreed.place(child, night).home }

// Each night on which two children share a home in one calendar, and don't in the other.
fn together_only_in(this: Agreement, that: Agreement) -> List<(Int, Int, Int)> {
  var found = List<(Int, Int, Int)>()
  for (i, j) in [(0, 1), (0, 2), (1, 2)] {
    (one, other) = (this.children[i], this.children[j])
    for night in watched.nights() {
      if home(this, one, night) == home(this, other, night)
          and home(that, one, night) != home(that, other, night) {
        found.push((i, j, night))
      }
    }
  }

  found
}

// A child, a day, a home, and whether there's school.
type Fact = (Text, Int, Home, Bool)

fn facts(agreed: Agreement, holds: fn(Child, Int) -> Bool) -> List<Fact> {
  var found = List<Fact>()
  for child in agreed.children {
    for day in watched.nights().filter(day => holds(child, day)) {
      found.push((child.name, day, home(agreed, child, day), agreed.is_school_day(child, day)))
    }
  }

  found
}

fn arrivals(agreed: Agreement) -> List<Fact> {
  facts(agreed, (child, day) => home(agreed, child, day) != home(agreed, child, day - 1))
}

fn are_same<T: Equal>(listed: [T], expected: [T]) -> Bool {
  listed.size == expected.size and expected.all(it => listed.has(it))
}

test "a summary lists each changed night, collection and handover once, in order" (sample: Sample) {
  family = sample.plan()
  (was, now) = (family.agreement, once_agreed(family, proposed_in(family)))
  moved = facts(now, (child, night) => home(now, child, night) != home(was, child, night))
  found = of(was, proposed_in(family))
  expect (found is none) == moved.is_empty()
  effect = found?.impact else return

  nights = effect.blocks.flat_map(
    it => it.children.flat_map(name => it.span.nights().map(night => (name, night, it.to)))
  )
  expect are_same(nights, moved.map(it => (it.0, it.1, it.2)))
  collected =
    effect.collections.flat_map(it => it.children.map(name => (name, it.day, it.by, true)))
  expect are_same(collected, moved.filter(it => it.3))

  (before, after) = (arrivals(was), arrivals(now))
  for (listed, these, those) in [(effect.added, after, before), (effect.removed, before, after)] {
    trips = listed.flat_map(it => it.children.map(name => (name, it.day, it.to, it.is_at_school)))
    expect are_same(trips, these.filter(it => not those.has(it)))
    expect listed == listed.sorted_by(it => it.day)
  }

  meetings = [before, after].map(trips => Set.of(trips.map(it => (it.1, it.2, it.3))).size)
  expect effect.extra_handovers == meetings[1] - meetings[0]
  expect effect.blocks == effect.blocks.sorted_by(it => it.span.first)
  expect effect.collections == effect.collections.sorted_by(it => it.day)
}

test "a summary names the holidays that would change, and the nights that part siblings" (
  sample: Sample,
) {
  family = sample.plan()
  (was, now) = (family.agreement, once_agreed(family, proposed_in(family)))
  effect = of(was, proposed_in(family))?.impact else return
  (parted, reunited) = (together_only_in(was, now), together_only_in(now, was))
  for (listed, expected) in [(effect.parted, parted), (effect.reunited, reunited)] {
    expect listed.flat_map(it => it.nights.map(night => (it.one, it.other, night))) == expected
  }

  expect effect.nights_parted() == Set.of(parted.map(it => it.2))

  // A night belongs to the highest holiday that gives it to a parent, or else to any that has it.
  var names = Set<Text>()
  for child in was.children {
    for night in watched.nights().filter(it => home(was, child, it) != home(now, child, it)) {
      having = was.holidays.filter(
        it => (it.only else child.id) == child.id and it.timing.occurrence_on(night) is not none
      )
      if having.min_by(it => it.sharing == :as_usual) is some(holiday) {
        _ = names.add(holiday.name)
      }
    }
  }

  expect Set.of(effect.holidays) == names and effect.holidays.size == names.size
}

// The unbroken run of nights at one home that this night is in.
fn stay(agreed: Agreement, child: Child, night: Int) -> Span {
  var first = night, last = night
  while home(agreed, child, first - 1) == home(agreed, child, night) { first -= 1 }
  while home(agreed, child, last + 1) == home(agreed, child, night) { last += 1 }
  Span { first, last }
}

test "a summary lists the stretches away that would grow" (sample: Sample) {
  family = sample.plan()
  (was, now) = (family.agreement, once_agreed(family, proposed_in(family)))
  effect = of(was, proposed_in(family))?.impact else return
  var grown = List<(Text, Home, Span)>()
  for child in was.children {
    for night in watched.nights().filter(it => home(was, child, it) != home(now, child, it)) {
      (at, span) = (home(now, child, night), stay(now, child, night))
      earlier =
        span.nights().filter(it => home(was, child, it) == at).map(it => stay(was, child, it))
      stretch = (child.name, at.other(), span)
      if earlier.all(it => it.size() < span.size()) and not grown.has(stretch) {
        grown.push(stretch)
      }
    }
  }

  expect are_same(
    effect.stretches.flat_map(it => it.children.map(name => (name, it.from, it.span))),
    grown,
  )
  expect effect.longest_stretch() == (grown.map(it => it.2.size()).max() else 0)
}
