import ./days { day_of }
import ./timing { Anchor, Length, Offset }

fn winter_break(sharing: Sharing) -> Holiday {
  Holiday { name: "Winter break", timing: Timing { anchor: :date(12, 29), nights: 5 }, sharing }
}

// The nights from 28 December to 3 January.
fn homes(holiday: Holiday, year: Int, child: Int = 1) -> Text {
  List.filled_by(7, i => "{holiday.home(child, day_of(year, 12, 28) + i)?.name else "-"}").join("")
}

test "a holiday changes hands each year, but not at midnight on New Year's Eve" {
  expect homes(winter_break(:alternate(:a)), 2026) == "-aaaaa-"
  expect homes(winter_break(:alternate(:a)), 2027) == "-bbbbb-"
}

test "the halves of a break change places each year, and the first has the odd night" {
  expect homes(winter_break(:halves(:b)), 2026) == "-bbbaa-"
  expect homes(winter_break(:halves(:b)), 2027) == "-aaabb-"
  var even = winter_break(:halves(:b))
  even.timing.nights = 4
  expect homes(even, 2026) == "-bbaa--"
}

test "turns are counted from the first night and on through New Year, and the last may be short" {
  expect homes(winter_break(:turns(2, :b)), 2026) == "-bbaab-"
  expect homes(winter_break(:turns(2, :b)), 2027) == "-aabba-"
  expect homes(winter_break(:turns(1, :b)), 2026) == "-babab-"
  expect homes(winter_break(:turns(28, :b)), 2026) == "-bbbbb-"
  expect homes(winter_break(:fixed_turns(2, :b)), each(2026, 2027)) == "-bbaab-"
}

test "turns are counted from a year's exact dates, and keep that year's first parent" {
  var holiday = winter_break(:turns(2, :b))
  holiday.timing.exceptions[2026] = days.between(day_of(2027, 1, 1), day_of(2027, 1, 3))
  expect homes(holiday, 2026) == "----bba"
}

expect homes(winter_break(:always(:b)), 2026) == "-bbbbb-"
expect homes(winter_break(:always(:b)), 2027) == "-bbbbb-"
expect homes(winter_break(:as_usual), 2027) == "-------"

test "one child's holiday leaves the others alone" {
  holiday = Holiday { ..winter_break(:always(:a)), only: 2 }
  expect homes(holiday, 2026, child: 2) == "-aaaaa-"
  expect homes(holiday, 2026, child: 1) == "-------"
  expect not holiday.closes_school(1, day_of(2026, 12, 30))
}

test "a break can begin after school" {
  holiday = Holiday { ..winter_break(:as_usual), school: :closes_after }
  closed = List.filled_by(7, i => holiday.closes_school(1, day_of(2026, 12, 28) + i))
  expect closed == [false, false, true, true, true, true, false]
}

test "the parts that are shown for a year are the nights that the holiday gives" (
  anchor: Anchor,
  offset: Offset,
  length: Length,
  sharing: Sharing,
  year: days.Year,
) {
  holiday = Holiday { name: "Break", timing: Timing { anchor, offset, nights: length }, sharing }
  shown = holiday.parts(year).flat_map(((home, span)) => span.nights().map(night => (night, home)))
  nights = holiday.timing.span_in(year)?.nights() else []
  expect shown == nights.map(night => (night, holiday.home(1, night)))
}
