// A small family for the tests, whose nights are easy to work out by hand. Alex (a) has the weeks
// that begin on 1, 15 and 29 March 2027, and Sam (b) has those that begin on 8 and 22 March.
import time
import ./agreement { Agreement, Child, Moves, Parents }
import ./days
import ./holiday { Holiday, Sharing }
import ./pattern { Home, Pattern, Preset }
import ./timing { Timing }

pub fn march(day: Int) -> Int { days.day_of(2027, 3, 1) + day - 1 }

pub fn family() -> Agreement {
  weekly = Pattern { start: march(1), cycle: Preset.weeks_from_monday.cycle() }
  Agreement {
    parents: Parents { a: "Alex", b: "Sam" },
    children: [
      Child { id: 1, name: "Mia", pattern: weekly },
      Child { id: 2, name: "Leo", pattern: weekly },
    ],
  }
}

pub fn march_holiday(name: Str, day: time.Day, nights: Int, sharing: Sharing) -> Holiday {
  Holiday { id: 100 + day, name, timing: Timing { anchor: :date(3, day), nights }, sharing }
}

pub fn moves_of(children: [Int], first: Int, last: Int, home: Home) -> Moves {
  var moves = Moves()
  for child in children {
    for night in first..=last { moves[(child, night)] = home }
  }

  moves
}
