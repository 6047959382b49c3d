// All that the parents have agreed, in three layers: swaps over holidays over each child's
// patterns. A proposal is no part of an Agreement, so it can't affect anything here.
import json { Json }
import unicode
import ./days { Night }
import ./holiday { Holiday }
import ./pattern { Home, Pattern }

pub data Parents { a: Text, b: Text }

pub fn Parents.name(self, home: Home) -> Str {
  match home {
    :a => @a
    :b => @b
  }
}

// Each pattern by its first night. As a Map, it can't have two that begin together, and the order
// in which they were entered means nothing.
pub type LaterPatterns = Map<Night, Pattern>

// `pattern` is the original, which holds until the first of the `later` ones begins.
pub data Child {
  key id: Int,
  name: Text,
  pattern: Pattern,
  goes_to_school: Bool = true,
  later: LaterPatterns = Map(),
}

// The first night of the latest pattern that has begun, or none while the original holds.
pub fn latest_begun(later: LaterPatterns, night: Int) -> Night? {
  claim if result is some(first) { later.has(first) and first <= night }
  claim every first, _ in later {
    first > night or (result is some(latest) and first <= latest)
  }

  var found: Night? = none
  for first, _ in later {
    if first <= night and (found else first) <= first { found = first }
  }

  found
}

// Where the patterns alone put the child. No holiday or swap has any part in this.
pub fn Child.regular_home(self, night: days.Day) -> Home {
  first = latest_begun(@later, night) else return @pattern.home(night)
  @later[first].home(night)
}

pub proof fn nights_follow_the_latest_pattern(child: Child, night: days.Day) {
  claim if every first, _ in child.later { night < first } {
    child.regular_home(night) == child.pattern.home(night)
  }

  claim every first, pattern in child.later {
    if first <= night and every other, _ in child.later { other <= first or night < other } {
      child.regular_home(night) == pattern.home(night)
    }
  }
}

// The name as the form compares it.
pub fn Child.name_key(self) -> Text { unicode.name_key(@name) }

// Where a child, by id, is to sleep on a night. As a Map, it can't name two homes for one night.
pub type Moves = Map<(Int, Night), Home>

pub fn laid_over(take under: Moves, over: Moves) -> Moves {
  claim every key: (Int, Night) {
    result.get(key) == if over.has(key) { over.get(key) } else { under.get(key) }
  }

  var all = under
  for key, home in over { all[key] = home }

  all
}

// `unchanged` has the proposed nights that were at that home already. The parents weren't shown
// them, so they decide no night's home, and are only kept from being make-up nights.
pub data Swap { key id: Int, title: Text, moves: Moves, agreed_on: Night, unchanged: Moves = Map() }

// Whether these are just the swap's nights, changed or not.
pub spec fn Swap.holds(self, nights: Moves) -> Bool {
  every key: (Int, Night) {
    nights.get(key) == if @moves.has(key) { @moves.get(key) } else { @unchanged.get(key) }
  }
}

// All the nights that were proposed.
pub fn Swap.proposed(self) -> Moves {
  claim @holds(result)

  laid_over(@unchanged, @moves)
}

// Where they overlap, an earlier holiday wins, and so does a later swap.
pub data Agreement {
  parents: Parents,
  children: List<Child>,
  holidays: List<Holiday> = [],
  swaps: List<Swap> = [],
}

pub Agreement is Json

// Whether each child has a name of their own, and an id of their own that a plan could give out.
pub spec fn Agreement.tells_children_apart(self) -> Bool {
  every i, one in @children {
    one.id > 0 and every j, other in @children {
      i == j or (one.id != other.id and one.name_key() != other.name_key())
    }
  }
}

pub fn moved_to(moves: Moves, child: Int, night: Int) -> Home? {
  moves.get((child, try Night.of(night)))
}

pub spec fn latest_move(swaps: [Swap], child: Int, night: Int) -> Home? {
  latest = try swaps.last()
  if moved_to(latest.moves, child, night) is some(home) { return home }
  latest_move(swaps[..swaps.size - 1], child, night)
}

fn swap_home(swaps: [Swap], child: Int, night: Int) -> Home? {
  claim result == latest_move(swaps, child, night)
  claim (result is none) == every swap in swaps { moved_to(swap.moves, child, night) is none }

  var found: Home? = none
  for at, swap in swaps {
    invariant found == latest_move(swaps[..at], child, night)

    if moved_to(swap.moves, child, night) is some(home) { found = home }
  }

  found
}

pub fn holiday_home(holidays: [Holiday], child: Int, night: days.Day) -> Home? {
  claim (result is none) == every holiday in holidays { holiday.home(child, night) is none }
  claim result is none or any i, holiday in holidays {
    holiday.home(child, night) == result
      and every earlier in 0..i { holidays[earlier].home(child, night) is none }
  }

  for holiday in holidays {
    if holiday.home(child, night) is some(home) { return home }
  }

  none
}

pub type Layer = pattern | holiday | swap

// The one home that a child has on a night, and the layer that decided it.
pub data Placement { home: Home, layer: Layer }

pub fn Agreement.place(self, child: Child, night: days.Day) -> Placement {
  claim never panics

  spec swapped = swap_home(@swaps, child.id, night)
  spec on_holiday = holiday_home(@holidays, child.id, night)
  claim result.home == (swapped else (on_holiday else child.regular_home(night)))
  claim (result.layer == :pattern) == (swapped is none and on_holiday is none)

  // However many holidays and swaps have come before it, any other night is just where it would
  // have been without them.
  spec is_ordinary = every holiday in @holidays { holiday.timing.occurrence_on(night) is none }
  claim if is_ordinary and swapped is none { result.home == child.regular_home(night) }

  if swap_home(@swaps, child.id, night) is some(home) { return Placement { home, layer: :swap } }
  if holiday_home(@holidays, child.id, night) is some(home) {
    return Placement { home, layer: :holiday }
  }

  Placement { home: child.regular_home(night), layer: :pattern }
}

// Where no swap or higher holiday has the night, a holiday's own dates and terms decide it. So it
// isn't shifted by any pattern, or by the nights that others have taken from it.
pub proof fn holidays_keep_their_nights(agreed: Agreement, child: Child, at: Int, night: days.Day) {
  require 0 <= at < agreed.holidays.size and holiday.is_for(agreed.holidays[at], child.id)
  require every higher in 0..at { agreed.holidays[higher].home(child.id, night) is none }
  require every swap in agreed.swaps { moved_to(swap.moves, child.id, night) is none }

  spec it = agreed.holidays[at]
  claim if it.timing.occurrence_on(night) is some(occurrence)
      and it.sharing.home(occurrence, night) is some(home) {
    agreed.place(child, night) == Placement { home, layer: :holiday }
  }
}

// A move may change nothing, as when the night is at that home already, or another proposal for it
// is agreed first.
pub fn Agreement.is_change(self, child: Int, night: Night, home: Home) -> Bool {
  @children.any(it => it.id == child and @place(it, night).home != home)
}

// Whether an agreed swap counts on this night, though it didn't have to move it.
pub fn Agreement.is_spoken_for(self, child: Int, night: Int) -> Bool {
  @swaps.any(swap => moved_to(swap.unchanged, child, night) is not none)
}

// Whether each night in `moves` is now where they say, and every other is where it was.
pub spec fn takes_moves(was: Agreement, now: Agreement, moves: Moves) -> Bool {
  every child in was.children {
    every night: days.Day {
      now.place(child, night).home
        == (moved_to(moves, child.id, night) else was.place(child, night).home)
    }
  }
}

// Adds the latest swap. It moves only the nights that the parents were shown to change.
pub fn Agreement.add_swap(edit self, swap: Swap) {
  spec was = old self
  claim identical(self, Agreement { ..was, swaps: @swaps })
  claim @swaps.size == was.swaps.size + 1 and @swaps[was.swaps.size].id == swap.id
  claim identical(@swaps[..was.swaps.size], was.swaps[..])
  claim takes_moves(was, self, swap.moves) and @swaps[was.swaps.size].holds(swap.moves)

  var moves = swap.moves, unchanged = swap.moves
  moves.retain((key, home) => @is_change(key.0, key.1, home))
  unchanged.retain((key, _) => not moves.has(key))
  @swaps.push(Swap { ..swap, moves, unchanged })
  prove identical(@swaps[..@swaps.size - 1], was.swaps[..])
}

pub fn Agreement.is_school_day(self, child: Child, day: days.Day) -> Bool {
  claim never panics

  child.goes_to_school
    and not days.is_weekend(day)
    and not @holidays.any(holiday => holiday.closes_school(child.id, day))
}

// The holiday that has this night, or else a break that only closes the school.
pub fn Agreement.holiday_on(self, child: Int, night: Int) -> Holiday? {
  if @holidays.first_where(it => it.home(child, night) is not none) is some(found) { return found }
  @holidays.first_where(it => it.occurrence_on(child, night) is not none)
}
