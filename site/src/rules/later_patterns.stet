// Adding, editing and removing the patterns that follow a child's original one.
import time
import ./agreement { Agreement, Child }
import ./choice { Choice, are_same_child }
import ./days { Night }
import ./pattern { Pattern }
import ./plan { Plan }

// A later pattern for the chosen children. If it's an edit, `replaces` is the first night that the
// pattern has had until now.
pub data Change { choice: Choice, replaces: Night?, first: Night, pattern: Pattern }

// The same as its form holds it, where the date may be half filled in.
pub data PatternDraft {
  choice: Choice = :all,
  replaces: Night? = none,
  first: time.Date? = none,
  pattern: Pattern,
}

// Returns none until it has a first night that the calendar can show.
pub fn PatternDraft.finish(self) -> Change? {
  claim if result is some(change) and @replaces is not none { change.pattern == @pattern }

  // A new one's first week is the Monday to Sunday that holds its first night.
  claim if result is some(change) and @replaces is none {
    change.pattern.cycle == @pattern.cycle and 0 <= change.first - change.pattern.start < 7
  }

  first = try Night.of((try @first).day_number())
  start = if @replaces is none { days.monday_of(first) } else { @pattern.start }
  Change { choice: @choice, replaces: @replaces, first, pattern: Pattern { ..@pattern, start } }
}

pub fn Change.is_for(self, child: Child) -> Bool { @choice == :all or @choice.only() == child.id }

pub fn Change.applied_to(self, child: Child) -> Child {
  var later = child.later
  if @replaces is some(first) { later.swap_remove(first) }
  later[@first] = @pattern
  Child { ..child, later }
}

// `taken` names the children who have another pattern that begins on that night.
pub type Refusal = gone | overtaken | taken(children: List<Text>)

// `opened` has the children as they were when the form appeared.
pub fn Change.refusal(self, opened: [Child], children: [Child]) -> Refusal? {
  if @choice.has_gone(children) { return :gone }

  is_unchanged = @finds_patterns(opened, children) and @finds_patterns(children, opened)
  if not is_unchanged or not children.any(it => @is_for(it)) { return :overtaken }
  clashing = children.filter(it => @is_for(it) and @replaces != @first and it.later.has(@first))
  if clashing.is_empty() { none } else { :taken(clashing.map(it => it.name)) }
}

// Whether each of `these` children whom it's for is among `those`, with just the same patterns.
fn Change.finds_patterns(self, these: [Child], those: [Child]) -> Bool {
  these.all(
    child => not @is_for(child)
      or those.any(
        it => are_same_child(it, child) and it.pattern == child.pattern and it.later == child.later
      )
  )
}

// Whether the child at `i` has another home that night, or has it for another reason.
spec fn moves(was: Agreement, now: Agreement, i: Int, night: Night) -> Bool {
  now.place(now.children[i], night) != was.place(was.children[i], night)
}

// Whether the night is `first`, or comes after it and before the child's next pattern begins.
spec fn is_among_its_dates(child: Child, first: Night, night: Night) -> Bool {
  first <= night and every next, _ in child.later { next <= first or night < next }
}

// Whether a first night goes from one date to the other without passing or meeting another's.
spec fn passes_none(child: Child, from: Night, to: Night) -> Bool {
  every other, _ in child.later {
    other == from or other < min(from, to) or max(from, to) < other
  }
}

// Returns false if it's refused.
pub fn save(edit family: Plan, opened: [Child], change: Change) -> Bool {
  spec was = (old family).agreement
  claim result == (change.refusal(opened, was.children) is none)
  claim if not result { identical(family, old family) }
  claim identical(family, Plan {
    ..old family,
    agreement: Agreement { ..was, children: family.agreement.children },
  })

  claim family.agreement.children.size == was.children.size
  claim every i, child in was.children {
    identical(family.agreement.children[i], Child {
      ..child,
      later: family.agreement.children[i].later,
    })
  }

  // It's never laid over patterns other than those that the form was opened on.
  claim every child in was.children {
    if result and change.is_for(child) {
      any it in opened {
        it.id == child.id and it.pattern == child.pattern and it.later == child.later
      }
    }
  }

  // Whoever gets it was one of the children whom the form offered, by name and not just by id.
  claim every i, child in was.children {
    if family.agreement.children[i] != child {
      any it in opened { change.is_for(it) and it.name_key() == child.name_key() }
    }
  }

  // Each child whom it's for gets it, and nobody loses a pattern other than the one that's edited.
  claim every i, child in was.children {
    if result and change.is_for(child) {
      family.agreement.children[i].later.get(change.first) == change.pattern
        and every first, _ in family.agreement.children[i].later {
          first == change.first or (child.later.has(first) and first != change.replaces)
        }
    }
  }

  claim every i, child in was.children {
    every first, pattern in child.later {
      first == change.replaces or family.agreement.children[i].later.get(first) == pattern
    }
  }

  // It moves no night of another child's, and none that a holiday or a swap decides.
  claim every i, child in was.children {
    every night: Night {
      if moves(was, family.agreement, i, night) {
        (change.choice.only() else child.id) == child.id
          and was.place(child, night).layer == :pattern
      }
    }
  }

  // A new pattern, or new weeks for an old one, moves nights only among its own dates.
  claim if change.replaces is none or change.replaces == change.first {
    every i, child in was.children {
      every night: Night {
        if moves(was, family.agreement, i, night) { is_among_its_dates(child, change.first, night) }
      }
    }
  }

  // A new first night moves only nights between the two dates, unless it passes another's.
  claim every i, child in was.children {
    if change.replaces is some(from)
        and child.later.get(from) == change.pattern
        and passes_none(child, from, change.first) {
      every night: Night {
        if moves(was, family.agreement, i, night) {
          min(from, change.first) <= night < max(from, change.first)
        }
      }
    }
  }

  edit children = family.agreement.children
  if change.refusal(opened, children) is not none { return false }
  children = children.map(it => if change.is_for(it) { change.applied_to(it) } else { it })
  true
}

pub fn remove(edit family: Plan, id: Int, first: Night) {
  spec was = (old family).agreement
  claim family.agreement.children.size == was.children.size
  claim every i, child in was.children {
    every other: Night {
      family.agreement.children[i].later.get(other)
        == if child.id == id and other == first { none } else { child.later.get(other) }
    }
  }

  claim every i, child in was.children {
    every night: Night {
      if moves(was, family.agreement, i, night) {
        child.id == id
          and is_among_its_dates(child, first, night)
          and was.place(child, night).layer == :pattern
      }
    }
  }

  for edit child in family.agreement.children {
    if child.id == id { child.later.swap_remove(first) }
  }
}

// Whatever a child's patterns become, holidays and swaps keep their nights.
pub proof fn patterns_lie_underneath(
  agreed: Agreement,
  child: Child,
  changed: Child,
  night: Night,
) {
  require changed.id == child.id
  claim if agreed.place(child, night).layer != :pattern {
    agreed.place(changed, night) == agreed.place(child, night)
  }
}

// Editing the original moves nothing from the first later pattern on.
pub proof fn the_original_ends(agreed: Agreement, child: Child, pattern: Pattern, night: Night) {
  claim if any first, _ in child.later { first <= night } {
    agreed.place(Child { ..child, pattern }, night) == agreed.place(child, night)
  }
}
