// All that the parents have agreed, in three layers: swaps over holidays over each child's pattern.
// A proposal is no part of an Agreement, so it can't affect anything here.
import json { Json }
import ./days { Night }
import ./holiday { Holiday }
import ./pattern { Home, Pattern }

pub data Parents { a: Text, b: Text }

pub fn Parents.name(self, home: Home) -> Str {
  match home {
    :a => @a
    :b => @b
  }
}

pub data Child { key id: Int, name: Text, pattern: Pattern, goes_to_school: Bool = true }

// Where a child, by id, is to sleep on a night. As a Map, it can't name two homes for one night.
pub type Moves = Map<(Int, Night), Home>

pub data Swap { key id: Int, title: Text, moves: Moves, agreed_on: Night }

// Where they overlap, an earlier holiday wins, and so does a later swap.
pub data Agreement {
  parents: Parents,
  children: List<Child>,
  holidays: List<Holiday> = [],
  swaps: List<Swap> = [],
}

pub Agreement is Json

pub fn moved_to(moves: Moves, child: Int, night: Int) -> Home? {
  moves.get((child, try Night.of(night)))
}

pub fn Agreement.swap_home(self, child: Int, night: Int) -> Home? {
  claim (result is none) == every swap in @swaps { moved_to(swap.moves, child, night) is none }
  claim result is none or any i, swap in @swaps {
    moved_to(swap.moves, child, night) == result
      and every later in i + 1..@swaps.size { moved_to(@swaps[later].moves, child, night) is none }
  }

  for swap in reverse @swaps {
    if moved_to(swap.moves, child, night) is some(home) { return home }
  }

  none
}

pub fn Agreement.holiday_home(self, child: Int, night: Int) -> Home? {
  claim (result is none) == every holiday in @holidays { holiday.home(child, night) is none }
  claim result is none or any i, holiday in @holidays {
    holiday.home(child, night) == result
      and every earlier in 0..i { @holidays[earlier].home(child, night) is none }
  }

  for holiday in @holidays {
    if holiday.home(child, night) is some(home) { return home }
  }

  none
}

pub type Layer = pattern | holiday | swap

// The one home that a child has on a night, and the layer that decided it.
pub data Placement { home: Home, layer: Layer }

pub fn Agreement.place(self, child: Child, night: Int) -> Placement {
  spec swapped = @swap_home(child.id, night)
  spec on_holiday = @holiday_home(child.id, night)
  claim result.home == (swapped else (on_holiday else child.pattern.home(night)))
  claim (result.layer == :pattern) == (swapped is none and on_holiday is none)

  // However many holidays and swaps have come before it, any other night is just where it would
  // have been without them.
  spec is_ordinary = every holiday in @holidays { holiday.timing.turn_on(night) is none }
  claim if is_ordinary and swapped is none { result.home == child.pattern.home(night) }

  if @swap_home(child.id, night) is some(home) { return Placement { home, layer: :swap } }
  if @holiday_home(child.id, night) is some(home) { return Placement { home, layer: :holiday } }
  Placement { home: child.pattern.home(night), layer: :pattern }
}

pub fn Agreement.is_school_day(self, child: Child, day: Int) -> Bool {
  child.goes_to_school
    and not days.is_weekend(day)
    and not @holidays.any(holiday => holiday.closes_school(child.id, day))
}

// The holiday that has this night, or else a break that only closes the school.
pub fn Agreement.holiday_on(self, child: Int, night: Int) -> Holiday? {
  if @holidays.first_where(it => it.home(child, night) is not none) is some(found) { return found }
  @holidays.first_where(it => it.turn_on(child, night) is not none)
}
