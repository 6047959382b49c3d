// All that the parents have agreed, in three layers: swaps over holidays over each child's
// patterns. A proposal is no part of an Agreement, so it can't affect anything here.
import json { Json }
import unicode
import ./days { Night }
import ./holiday { Holiday }
import ./ids
import ./pattern { Home, Pattern }

pub data Parents { a: Text, b: Text }

pub fn Parents.name(self, home: Home) -> Str {
  match home {
    :a => @a
    :b => @b
  }
}

// Each pattern by its first night. As a Map, it can't have two that begin together, and the order
// in which they were entered means nothing.
pub type LaterPatterns = Map<Night, Pattern>

// `pattern` is the original, which holds until the first of the `later` ones begins.
pub data Child {
  key id: Int,
  name: Text,
  pattern: Pattern,
  goes_to_school: Bool = true,
  later: LaterPatterns = Map(),
}

// The first night of the latest pattern that has begun, or none while the original holds.
pub fn latest_begun(later: LaterPatterns, night: Int) -> Night? {
  claim if result is some(first) { later.has(first) and first <= night }
  claim every first, _ in later {
    first > night or (result is some(latest) and first <= latest)
  }

  var found: Night? = none
  for first, _ in later {
    if first <= night and (found else first) <= first { found = first }
  }

  found
}

// Where the patterns alone put the child. No holiday or swap has any part in this.
pub fn Child.regular_home(self, night: days.Day) -> Home {
  first = latest_begun(@later, night) else return @pattern.home(night)
  @later[first].home(night)
}

pub proof fn nights_follow_the_latest_pattern(child: Child, night: days.Day) {
  claim if every first, _ in child.later { night < first } {
    child.regular_home(night) == child.pattern.home(night)
  }

  claim every first, pattern in child.later {
    if first <= night and every other, _ in child.later { other <= first or night < other } {
      child.regular_home(night) == pattern.home(night)
    }
  }
}

// The name as the form compares it.
pub fn Child.name_key(self) -> Text { unicode.name_key(@name) }

// Where a child, by id, is to sleep on a night. As a Map, it can't name two homes for one night.
pub type Moves = Map<(Int, Night), Home>

// `unchanged` has the proposed nights that were at that home already. The parents weren't shown
// them, so they decide no night's home, and are only kept from being make-up nights.
pub data Swap { key id: Int, title: Text, moves: Moves, agreed_on: Night, unchanged: Moves = Map() }

// Whether these are just the swap's nights, changed or not.
pub spec fn Swap.holds(self, nights: Moves) -> Bool {
  every key: (Int, Night) {
    nights.get(key) == if @moves.has(key) { @moves.get(key) } else { @unchanged.get(key) }
  }
}

// All the nights that were proposed.
pub fn Swap.proposed(self) -> Moves {
  claim @holds(result)

  laid_over(@unchanged, @moves)
}

// Where they overlap, an earlier holiday wins, and so does a later swap.
pub data Agreement {
  parents: Parents,
  children: List<Child>,
  holidays: List<Holiday> = [],
  swaps: List<Swap> = [],
}

pub Agreement is Json

// Whether each child has a name of their own, and an id of their own that a plan could give out.
pub spec fn Agreement.tells_children_apart(self) -> Bool {
  every i, one in @children {
    one.id > 0 and every j, other in @children {
      i == j or (one.id != other.id and one.name_key() != other.name_key())
    }
  }
}

pub fn moved_to(moves: Moves, child: Int, night: Int) -> Home? {
  moves.get((child, try Night.of(night)))
}

spec fn latest_move(swaps: [Swap], child: Int, night: Int) -> Home? {
  latest = try swaps.last()
  if moved_to(latest.moves, child, night) is some(home) { return home }
  latest_move(swaps[..swaps.size - 1], child, night)
}

fn swap_home(swaps: [Swap], child: Int, night: Int) -> Home? {
  claim result == latest_move(swaps, child, night)
  claim (result is none) == every swap in swaps { moved_to(swap.moves, child, night) is none }

  var found: Home? = none
  for at, swap in swaps {
    invariant found == latest_move(swaps[..at], child, night)

    if moved_to(swap.moves, child, night) is some(home) { found = home }
  }

  found
}

pub fn holiday_home(holidays: [Holiday], child: Int, night: days.Day) -> Home? {
  claim (result is none) == every holiday in holidays { holiday.home(child, night) is none }
  claim result is none or any i, holiday in holidays {
    holiday.home(child, night) == result
      and every earlier in 0..i { holidays[earlier].home(child, night) is none }
  }

  for holiday in holidays {
    if holiday.home(child, night) is some(home) { return home }
  }

  none
}

pub type Layer = pattern | holiday | swap

// The one home that a child has on a night, and the layer that decided it.
pub data Placement { home: Home, layer: Layer }

pub fn Agreement.place(self, child: Child, night: days.Day) -> Placement {
  claim never panics

  spec swapped = swap_home(@swaps, child.id, night)
  spec on_holiday = holiday_home(@holidays, child.id, night)
  claim result.home == (swapped else (on_holiday else child.regular_home(night)))
  claim (result.layer == :pattern) == (swapped is none and on_holiday is none)

  // However many holidays and swaps have come before it, any other night is just where it would
  // have been without them.
  spec is_ordinary = every holiday in @holidays { holiday.timing.occurrence_on(night) is none }
  claim if is_ordinary and swapped is none { result.home == child.regular_home(night) }

  if swap_home(@swaps, child.id, night) is some(home) { return Placement { home, layer: :swap } }
  if holiday_home(@holidays, child.id, night) is some(home) {
    return Placement { home, layer: :holiday }
  }

  Placement { home: child.regular_home(night), layer: :pattern }
}

// Where no swap or higher holiday has the night, a holiday's own dates and terms decide it. So it
// isn't shifted by any pattern, or by the nights that others have taken from it.
pub proof fn holidays_keep_their_nights(agreed: Agreement, child: Child, at: Int, night: days.Day) {
  require 0 <= at < agreed.holidays.size and holiday.is_for(agreed.holidays[at], child.id)
  require every higher in 0..at { agreed.holidays[higher].home(child.id, night) is none }
  require every swap in agreed.swaps { moved_to(swap.moves, child.id, night) is none }

  spec it = agreed.holidays[at]
  claim if it.timing.occurrence_on(night) is some(occurrence)
      and it.sharing.home(occurrence, night) is some(home) {
    agreed.place(child, night) == Placement { home, layer: :holiday }
  }
}

// A move may change nothing, as when the night is at that home already, or another proposal for it
// is agreed first.
pub fn Agreement.is_change(self, child: Int, night: Night, home: Home) -> Bool {
  @children.any(it => it.id == child and @place(it, night).home != home)
}

// Whether an agreed swap counts on this night, though it didn't have to move it.
pub fn Agreement.is_spoken_for(self, child: Int, night: Int) -> Bool {
  @swaps.any(swap => moved_to(swap.unchanged, child, night) is not none)
}

// Whether each night in `moves` is now where they say, and every other is where it was.
pub spec fn takes_moves(was: Agreement, now: Agreement, moves: Moves) -> Bool {
  every child in was.children {
    every night: days.Day {
      now.place(child, night).home
        == (moved_to(moves, child.id, night) else was.place(child, night).home)
    }
  }
}

// Adds the latest swap. It moves only the nights that the parents were shown to change.
pub fn Agreement.add_swap(edit self, swap: Swap) {
  spec was = old self
  claim identical(self, Agreement { ..was, swaps: @swaps })
  claim @swaps.size == was.swaps.size + 1 and @swaps[was.swaps.size].id == swap.id
  claim identical(@swaps[..was.swaps.size], was.swaps[..])
  claim takes_moves(was, self, swap.moves) and @swaps[was.swaps.size].holds(swap.moves)

  var moves = swap.moves, unchanged = swap.moves
  moves.retain((key, home) => @is_change(key.0, key.1, home))
  unchanged.retain((key, _) => not moves.has(key))
  @swaps.push(Swap { ..swap, moves, unchanged })
  prove identical(@swaps[..@swaps.size - 1], was.swaps[..])
}

// Whether the nights that the swap at `gone` decided are back where they were before it, and no
// other night has moved.
pub spec fn undoes_swap(was: Agreement, now: Agreement, gone: Int) -> Bool {
  every child in was.children {
    every night: Night {
      if moved_to(was.swaps[gone].moves, child.id, night) is none
          or any later in gone + 1..was.swaps.size {
            moved_to(was.swaps[later].moves, child.id, night) is not none
          } {
        now.place(child, night) == was.place(child, night)
      } else {
        now.place(child, night) == Agreement { ..was, swaps: was.swaps[..gone] }.place(child, night)
      }
    }
  }
}

spec fn latest_of(earlier: [Swap], later: [Swap], child: Int, night: Int) -> Home? {
  if latest_move(later, child, night) is some(home) { return home }
  latest_move(earlier, child, night)
}

proof fn later_swaps_win(earlier: [Swap], later: [Swap], child: Int, night: Int) {
  claim latest_move(earlier + later, child, night) == latest_of(earlier, later, child, night)

  if later.size > 0 {
    later_swaps_win(earlier, later[..later.size - 1], child, night)
  }
}

pub fn Agreement.remove_swap(edit self, at: Int) -> Swap {
  require 0 <= at < @swaps.size

  spec was = old self
  claim identical(self, Agreement { ..was, swaps: @swaps }) and identical(result, was.swaps[at])
  claim identical(@swaps[..], was.swaps[..at] + was.swaps[at + 1..])
  claim undoes_swap(was, self, at)

  // The later swaps win as they did, and where none has the night, the earlier ones decide.
  prove every child in was.children {
    every night: Night {
      latest_move(was.swaps[..at] + was.swaps[at + 1..], child.id, night)
          == latest_of(was.swaps[..at], was.swaps[at + 1..], child.id, night)
        and latest_move(was.swaps, child.id, night)
          == latest_of(was.swaps[..at + 1], was.swaps[at + 1..], child.id, night)
    }
  } by {
    later_swaps_win(was.swaps[..at], was.swaps[at + 1..], child.id, night)
    later_swaps_win(was.swaps[..at + 1], was.swaps[at + 1..], child.id, night)
  }

  @swaps.remove(at)
}

// Where each of a swap's nights would be without it.
pub fn Agreement.moves_back(self, at: Int) -> Moves {
  require 0 <= at < @swaps.size

  claim if @children.all_distinct(it => it.id) {
    follows_for(result, @swaps[at].moves.keys(), @without_swap(at), @children)
  }

  without = @without_swap(at)
  keys = @swaps[at].moves.keys()
  var back = Moves()
  for done, key in keys {
    invariant if @children.all_distinct(it => it.id) {
      follows_for(back, keys[..done], without, @children)
    }

    child = @children.first_where(it => it.id == key.0) else continue
    back[key] = without.place(child, key.1).home
  }

  back
}

fn Agreement.without_swap(self, at: Int) -> Agreement {
  Agreement { ..self, swaps: @swaps[..at] + @swaps[at + 1..] }
}

// Whether `moves` has these children's `nights` and no others, each at its home in `agreed`.
spec fn follows_for(
  moves: Moves,
  nights: [(Int, Night)],
  agreed: Agreement,
  children: [Child],
) -> Bool {
  every child in children {
    every night: Night {
      moves.get((child.id, night))
        == if nights.has((child.id, night)) { some(agreed.place(child, night).home) } else { none }
    }
  }
}

// Takes the child's own holidays and swaps too.
pub fn Agreement.remove_child(edit self, id: Int) {
  spec was = old self
  claim identical(@children, was.children.filter(it => it.id != id))
  claim every other: Int {
    @holidays.count(it => it.id == other) <= was.holidays.count(it => it.id == other)
  }

  claim every other: Int {
    @swaps.count(it => it.id == other) <= was.swaps.count(it => it.id == other)
  }

  claim every child in @children {
    every night: Night { @place(child, night) == was.place(child, night) }
  }

  @children.retain(child => child.id != id)
  @holidays = holidays_without(@holidays, id)
  @swaps = swaps_without(@swaps, id)
}

fn holidays_without(holidays: [Holiday], gone: Int) -> List<Holiday> {
  claim every child: Int {
    every night: Night {
      child == gone or holiday_home(result, child, night) == holiday_home(holidays, child, night)
    }
  }

  holidays.filter(it => it.only != gone)
}

fn swaps_without(swaps: [Swap], gone: Int) -> List<Swap> {
  claim moves_others_alike(result, swaps, gone)
  claim every id: Int {
    result.count(it => it.id == id) <= swaps.count(it => it.id == id)
  }

  var kept = List<Swap>()
  for at, swap in swaps {
    invariant moves_others_alike(kept, swaps[..at], gone)

    var moves = swap.moves, unchanged = swap.unchanged
    moves.retain((key, _) => key.0 != gone)
    unchanged.retain((key, _) => key.0 != gone)
    if not moves.is_empty() { kept.push(Swap { ..swap, moves, unchanged }) }
  }

  kept
}

spec fn moves_others_alike(these: [Swap], those: [Swap], besides: Int) -> Bool {
  every child: Int {
    every night: Night {
      child == besides or latest_move(these, child, night) == latest_move(those, child, night)
    }
  }
}

pub fn Agreement.is_school_day(self, child: Child, day: days.Day) -> Bool {
  claim never panics

  child.goes_to_school
    and not days.is_weekend(day)
    and not @holidays.any(holiday => holiday.closes_school(child.id, day))
}

// The holiday that has this night, or else a break that only closes the school.
pub fn Agreement.holiday_on(self, child: Int, night: Int) -> Holiday? {
  if @holidays.first_where(it => it.home(child, night) is not none) is some(found) { return found }
  @holidays.first_where(it => it.occurrence_on(child, night) is not none)
}

// Whether two parents' copies say the same, whenever and in whatever order each was written down.
pub fn Agreement.has_terms_of(self, other: Agreement) -> Bool {
  (ours, theirs) = ids.aligned(self, other)
  ours.parents == theirs.parents
    and ours.children.size == theirs.children.size
    and ours.children.all(child => theirs.children.any(it => it.has_terms_of(child)))
    and ours.holidays == theirs.holidays
    and swapped_nights(ours.swaps) == swapped_nights(theirs.swaps)
}

fn Child.has_terms_of(self, other: Child) -> Bool {
  @id == other.id and @goes_to_school == other.goes_to_school and @has_patterns_of(other)
}

pub fn Child.has_patterns_of(self, other: Child) -> Bool {
  @pattern.is_same_as(other.pattern) and firsts_that_differ(@later, other.later).is_empty()
}

// The nights on which only one of the two begins a pattern, or they begin different ones, in order.
pub fn firsts_that_differ(these: LaterPatterns, those: LaterPatterns) -> List<Night> {
  claim every first: Night {
    result.has(first)
      == if these.get(first) is some(this) {
        not (those.get(first) is some(that) and this.is_same_as(that))
      } else {
        those.has(first)
      }
  }

  changed =
    these.keys().filter(first => not those.has(first) or not these[first].is_same_as(those[first]))
  (changed + those.keys().filter(first => not these.has(first))).sorted()
}

pub fn swapped_nights(swaps: [Swap]) -> Moves {
  claim every child: Int {
    every night: Night {
      moved_to(result, child, night) == latest_move(swaps, child, night)
    }
  }

  var nights = Moves()
  for at, swap in swaps {
    invariant every child: Int {
      every night: Night {
        moved_to(nights, child, night) == latest_move(swaps[..at], child, night)
      }
    }

    nights = laid_over(nights, swap.moves)
  }

  nights
}

fn laid_over(take under: Moves, over: Moves) -> Moves {
  claim every key: (Int, Night) {
    result.get(key) == if over.has(key) { over.get(key) } else { under.get(key) }
  }

  var all = under
  for key, home in over { all[key] = home }

  all
}
