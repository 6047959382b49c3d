// What would change if a proposal were agreed.
import ./agreement { Moves, moved_to }
import ./days { Span }
import ./groups { gather }
import ./handover { Handover, Trip, arrives, has_trip }
import ./pattern { Home }
import ./tally { lie_within }
import ./timeline { Timeline }

// Nights in a row on which the same children would move to the same home.
pub data Block { span: Span, to: Home, children: List<Text> }

// A school day on which the other parent would collect.
pub data Collection { day: Int, by: Home, children: List<Text> }

// A stretch away from a parent that would be longer than any that it joins or extends.
pub data Stretch { from: Home, span: Span, children: List<Text> }

// Two children, by their places in the family, and the nights on which they'd part or meet.
pub data Siblings { one: Int, other: Int, nights: List<Int> }

pub data Impact {
  blocks: List<Block> = [],
  holidays: List<Text> = [],
  added: List<Handover> = [],
  removed: List<Handover> = [],
  // A child who joins a sibling's handover is in `added`, but doesn't make an extra one.
  extra_handovers: Int = 0,
  collections: List<Collection> = [],
  stretches: List<Stretch> = [],
  parted: List<Siblings> = [],
  reunited: List<Siblings> = [],
}

pub fn extent(moves: Moves) -> Span? {
  claim (result is none) == moves.is_empty()
  claim if result is some(span) {
    lie_within(moves, span)
      and moves.any((key, _) => key.1 == span.first)
      and moves.any((key, _) => key.1 == span.last)
  }

  nights = moves.keys().map(key => Int(key.1))
  Span { first: try nights.min(), last: try nights.max() }
}

// The timelines have to reach at least a night past the moves on each side.
pub fn Impact.new(before: [Timeline], moves: Moves) -> Impact {
  claim has_the_nights(result.blocks, before, moves)
  claim has_the_collections(result.collections, before, moves)
  claim has_the_trips(result.added, true, before, moves)
  claim has_the_trips(result.removed, false, before, moves)
  claim has_the_siblings(result.parted, true, before, moves)
  claim has_the_siblings(result.reunited, false, before, moves)

  span = extent(moves) else return Impact {}
  after = before.map(it => it.after(moves))
  with_day_after = days.between(span.first, span.last + 1)
  prove every i, child in before {
    every day: Int {
      every to: Home {
        after[i].is_at(to, day) == ends_at(moves, child, day, to)
          and after[i].has_school(day) == child.has_school(day)
      }
    }
  }

  prove every child in before {
    every day: Int {
      every to: Home {
        with_day_after.has(day) or arrives_after(moves, child, day, to) == arrives(child, day, to)
      }
    }
  }

  Impact {
    blocks: blocks(before, after),
    holidays: holidays_touched(before, after),
    added: handover.only_in(after, before, with_day_after),
    removed: handover.only_in(before, after, with_day_after),
    extra_handovers: handover.during(after, with_day_after).size
      - handover.during(before, with_day_after).size,
    collections: collections(before, after),
    stretches: longer_stretches(before, after),
    parted: together_only_in(before, after, span),
    reunited: together_only_in(after, before, span),
  }
}

pub fn Impact.longest_stretch(self) -> Int { @stretches.map(it => it.span.size()).max() else 0 }

// The nights on which any two children would be newly parted.
pub fn Impact.nights_parted(self) -> Set<Int> {
  claim every night: Int {
    result.has(night) == any it in @parted { it.nights.has(night) }
  }

  Set.of(@parted.flat_map(it => it.nights))
}

spec fn is_moved(before: Timeline, after: Timeline, night: Int, to: Home) -> Bool {
  before.is_at(to.other(), night) and after.is_at(to, night)
}

fn nights_moved(before: Timeline, after: Timeline, to: Home) -> List<Int> {
  claim every night: Int { result.has(night) == is_moved(before, after, night, to) }

  before.span().nights().filter(night => before.home(night) != to and after.home(night) == to)
}

fn runs_moved(before: Timeline, after: Timeline) -> List<(Span, Home)> {
  claim every night: Int {
    every to: Home {
      is_moved(before, after, night, to) == any run in result { run.0.has(night) and run.1 == to }
    }
  }

  days.runs_of(nights_moved(before, after, :a)).map(run => (run, Home.a))
    + days.runs_of(nights_moved(before, after, :b)).map(run => (run, Home.b))
}

pub spec fn has_night(blocks: [Block], name: Text, night: Int, to: Home) -> Bool {
  any block in blocks {
    block.span.has(night) and block.to == to and block.children.has(name)
  }
}

fn blocks(before: [Timeline], after: [Timeline]) -> List<Block> {
  require before.size == after.size

  claim every block in result {
    not block.children.is_empty() and every name in block.children {
      any i, child in before {
        child.name == name and every night in block.span.first..=block.span.last {
          is_moved(child, after[i], night, block.to)
        }
      }
    }
  }

  claim every i, child in before {
    every night: Int {
      every to: Home {
        if is_moved(child, after[i], night, to) { has_night(result, child.name, night, to) }
      }
    }
  }

  var runs = List<((Span, Home), Text)>()
  for i, child in before {
    invariant every done in 0..i {
      every night: Int {
        every to: Home {
          if is_moved(before[done], after[done], night, to) {
            any it in runs {
              it.0.0.has(night) and it.0.1 == to and it.1 == before[done].name
            }
          }
        }
      }
    }

    for run in runs_moved(child, after[i]) { runs.push((run, child.name)) }
  }

  gather(runs)
    .map(((key, children)) => Block { span: key.0, to: key.1, children })
    .sorted_by(it => it.span.first)
}

fn holidays_touched(before: [Timeline], after: [Timeline]) -> List<Text> {
  var names = List<Text>()
  for i, child in before {
    for entry in child.entries {
      name = entry.holiday else continue
      if after[i].home(entry.night) != entry.home and not names.has(name) { names.push(name) }
    }
  }

  names
}

pub spec fn has_collection(collections: [Collection], name: Text, day: Int, by: Home) -> Bool {
  any it in collections { it.day == day and it.by == by and it.children.has(name) }
}

fn collections(before: [Timeline], after: [Timeline]) -> List<Collection> {
  require before.size == after.size

  claim every it in result {
    not it.children.is_empty() and every name in it.children {
      any i, child in before {
        child.name == name and child.has_school(it.day) and is_moved(child, after[i], it.day, it.by)
      }
    }
  }

  claim every i, child in before {
    every day: Int {
      every by: Home {
        if child.has_school(day) and is_moved(child, after[i], day, by) {
          has_collection(result, child.name, day, by)
        }
      }
    }
  }

  var named = List<((Int, Home), Text)>()
  for i, child in before {
    invariant every done in 0..i {
      every day: Int {
        every by: Home {
          if before[done].has_school(day) and is_moved(before[done], after[done], day, by) {
            named.has(((day, by), before[done].name))
          }
        }
      }
    }

    for moved in school_days_moved(child, after[i]) { named.push((moved, child.name)) }
  }

  gather(named)
    .map(((key, children)) => Collection { day: key.0, by: key.1, children })
    .sorted_by(it => it.day)
}

fn school_days_moved(before: Timeline, after: Timeline) -> List<(Int, Home)> {
  claim every day: Int {
    every by: Home {
      result.has((day, by)) == (before.has_school(day) and is_moved(before, after, day, by))
    }
  }

  moved = nights_moved(before, after, :a).map(day => (day, Home.a))
    + nights_moved(before, after, :b).map(day => (day, Home.b))
  moved.filter(it => before.at(it.0).is_school_day)
}

fn longer_stretches(before: [Timeline], after: [Timeline]) -> List<Stretch> {
  var groups = Map<(Home, Span), List<Text>>()
  for i, child in before {
    for parent in Home.all {
      moved = nights_moved(child, after[i], parent.other())
      earlier = child.stretches_away(parent)
      for span in after[i].stretches_away(parent) {
        if not moved.any(night => span.has(night)) { continue }
        was = earlier.filter(it => it.overlaps(span)).map(it => it.size()).max() else 0
        if span.size() > was { groups.get_or_insert((parent, span), []).push(child.name) }
      }
    }
  }

  groups
    .map((key, children) => Stretch { from: key.0, span: key.1, children })
    .sorted_by(it => it.span.first)
}

pub spec fn has_siblings(found: [Siblings], one: Int, other: Int, night: Int) -> Bool {
  any it in found { it.one == one and it.other == other and it.nights.has(night) }
}

spec fn are_together(one: Timeline, other: Timeline, night: Int) -> Bool {
  one.is_at(:a, night) == other.is_at(:a, night)
}

spec fn is_together_only_in(
  these: [Timeline],
  those: [Timeline],
  one: Int,
  other: Int,
  night: Int,
) -> Bool {
  0 <= one < other < min(these.size, those.size)
    and are_together(these[one], these[other], night)
    and not are_together(those[one], those[other], night)
}

// Each two children who share a home in `these` timelines on nights when they don't in `those`.
fn together_only_in(these: [Timeline], those: [Timeline], span: Span) -> List<Siblings> {
  require these.size == those.size

  claim every i: Int {
    every j: Int {
      every night: Int {
        has_siblings(result, i, j, night)
          == (span.has(night) and is_together_only_in(these, those, i, j, night))
      }
    }
  }

  var found = List<Siblings>()
  for other in 0..these.size {
    for one in 0..other {
      invariant every i: Int {
        every j: Int {
          every night: Int {
            has_siblings(found, i, j, night)
              == ((j < other or (j == other and i < one))
                and span.has(night)
                and is_together_only_in(these, those, i, j, night))
          }
        }
      }

      nights = span.nights().filter(
        it => these[one].home(it) == these[other].home(it)
          and those[one].home(it) != those[other].home(it)
      )

      if not nights.is_empty() { found.push(Siblings { one, other, nights }) }
    }
  }

  found
}

// The rest says what the claims on `Impact.new` mean. summary_spec.stet restates them for an
// agreement.

// Whether the timeline has this night, and the moves would take the child to this home instead.
pub spec fn takes_to(moves: Moves, timeline: Timeline, night: Int, to: Home) -> Bool {
  timeline.is_at(to.other(), night) and moved_to(moves, timeline.child, night) == to
}

// Whether a child would go to this home on this day, if the moves were agreed.
spec fn arrives_after(moves: Moves, timeline: Timeline, day: Int, to: Home) -> Bool {
  ends_at(moves, timeline, day - 1, to.other()) and ends_at(moves, timeline, day, to)
}

spec fn ends_at(moves: Moves, timeline: Timeline, night: Int, home: Home) -> Bool {
  takes_to(moves, timeline, night, home)
    or (timeline.is_at(home, night) and not takes_to(moves, timeline, night, home.other()))
}

// Whether the moves would create this trip for a child, or else remove it.
pub spec fn changes_trip(moves: Moves, timeline: Timeline, trip: Trip, is_new: Bool) -> Bool {
  timeline.has_school(trip.day) == trip.is_at_school
    and arrives_after(moves, timeline, trip.day, trip.to) == is_new
    and arrives(timeline, trip.day, trip.to) != is_new
}

pub spec fn has_the_trips(
  handovers: [Handover],
  are_new: Bool,
  before: [Timeline],
  moves: Moves,
) -> Bool {
  (every it in handovers { not it.children.is_empty() }) and every name: Text {
    every trip: Trip {
      has_trip(handovers, name, trip) == any child in before {
        child.name == name and changes_trip(moves, child, trip, are_new)
      }
    }
  }
}

pub spec fn has_the_nights(blocks: [Block], before: [Timeline], moves: Moves) -> Bool {
  (every block in blocks { not block.children.is_empty() }) and every name: Text {
    every night: Int {
      every to: Home {
        has_night(blocks, name, night, to)
          == any child in before { child.name == name and takes_to(moves, child, night, to) }
      }
    }
  }
}

pub spec fn has_the_collections(
  collections: [Collection],
  before: [Timeline],
  moves: Moves,
) -> Bool {
  every name: Text {
    every day: Int {
      every by: Home {
        has_collection(collections, name, day, by) == any child in before {
          child.name == name and child.has_school(day) and takes_to(moves, child, day, by)
        }
      }
    }
  }
}

// Whether the moves would part two children who share a home that night, or else reunite them.
pub spec fn changes_siblings(
  moves: Moves,
  one: Timeline,
  other: Timeline,
  night: Int,
  are_parted: Bool,
) -> Bool {
  are_together(one, other, night) == are_parted
    and (ends_at(moves, one, night, :a) == ends_at(moves, other, night, :a)) != are_parted
}

pub spec fn has_the_siblings(
  found: [Siblings],
  are_parted: Bool,
  before: [Timeline],
  moves: Moves,
) -> Bool {
  every i: Int {
    every j: Int {
      every night: Int {
        has_siblings(found, i, j, night)
          == (0 <= i < j < before.size
            and changes_siblings(moves, before[i], before[j], night, are_parted))
      }
    }
  }
}
