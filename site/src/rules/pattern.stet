// The regular pattern, which repeats for ever in both directions.
import json { Json }
import ./days

pub const max_weeks = 6

pub type Home = a | b
pub Home is Json

pub table Home.other(self) -> Home {
  :a => :b
  :b => :a
}

pub type Cycle = List<Home> where 7 <= it.size <= 7 * max_weeks and it.size % 7 == 0

// `start` is a Monday on which the cycle begins. The week that holds 1 January 2000 begins in 1999.
pub data Pattern { start: days.Day, cycle: Cycle } where days.weekday_of(start) == :monday
pub Pattern is Json

// This goes by the date alone, so nothing that's laid over a pattern can shift it.
pub fn Pattern.home(self, night: Int) -> Home { @cycle[(night - @start).floor_mod(@cycle.size)] }

pub proof fn follows_its_cycle_for_ever(pattern: Pattern, night: days.Night) {
  claim every i, home in pattern.cycle { pattern.home(pattern.start + i) == home }
  claim pattern.home(night + pattern.cycle.size) == pattern.home(night)
}

pub fn Pattern.weeks(self) -> Int { @cycle.size / 7 }

// The Monday on which the round of the cycle that includes `day` began.
pub fn Pattern.round_start(self, day: Int) -> Int { day - (day - @start).floor_mod(@cycle.size) }

// A longer cycle is filled out by repeating this one.
pub fn Pattern.with_weeks(self, weeks: Int) -> Pattern {
  Pattern { start: @start, cycle: List.filled_by(7 * weeks, i => @home(@start + i)) }
}

pub fn Pattern.a_week_later(self) -> Pattern {
  Pattern { start: @start, cycle: List.filled_by(@cycle.size, i => @home(@start + i - 7)) }
}

pub fn Pattern.with_night_switched(self, index: Int) -> Pattern {
  var cycle = @cycle
  cycle[index] = cycle[index].other()
  Pattern { start: @start, cycle }
}

pub fn Pattern.is_same_as(self, other: Pattern) -> Bool {
  days.between(0, @cycle.size * other.weeks())
    .nights()
    .all(night => @home(night) == other.home(night))
}

// Each letter is a night, beginning on a Monday.
pub table Preset     | label: Str                            | nights: Str {
  two_two_three      | "2-2-3"                               | "aabbaaabbaabbb"
  two_two_five_five  | "2-2-5-5"                             | "aabbaaaaabbbbb"
  three_four         | "3-4-4-3"                             | "aaabbbbaaaabbb"
  weeks_from_monday  | "Alternate weeks, from Monday"        | "aaaaaaabbbbbbb"
  weeks_from_friday  | "Alternate weeks, from Friday"        | "aaaabbbbbbbaaa"
  alternate_weekends | "Alternate weekends"                  | "aaaabbaaaaaaaa"
  with_wednesdays    | "Alternate weekends, every Wednesday" | "aababbaaabaaaa"
  every_weekend      | "Every weekend"                       | "aaaabba"
}

pub fn Preset.cycle(self) -> Cycle {
  @nights.bytes.map(letter => if letter == 'a' { Home.a } else { Home.b })
}

pub fn mirrored(cycle: Cycle) -> Cycle { cycle.map(home => home.other()) }

// A cycle is still the same preset when the parents have changed places.
pub fn preset_of(cycle: Cycle) -> Preset? {
  Preset.all.first_where(preset => preset.cycle() == cycle or preset.cycle() == mirrored(cycle))
}
