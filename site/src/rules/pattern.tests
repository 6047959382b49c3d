test "a pattern repeats before its start as well as after it" {
  monday = days.day_of(2027, 1, 4)
  pattern = Pattern { start: monday, cycle: Preset.weeks_from_monday.cycle() }
  expect [-8, -7, -1, 0, 6, 7, 14].map(n => pattern.home(monday + n))
    == [:a, :b, :b, :a, :a, :b, :a]
  expect pattern.round_start(monday + 27) == monday + 14
  expect pattern.round_start(monday - 1) == monday - 14
}

// The lengths of the first four whole stays.
fn stay_lengths(preset: Preset) -> List<Int> {
  cycle = preset.cycle()
  changes =
    days.between(14, 56).nights().filter(n => cycle[n % cycle.size] != cycle[(n - 1) % cycle.size])
  List.filled_by(4, i => changes[i + 1] - changes[i])
}

test "the presets have the stays that their names say" {
  expect stay_lengths(:two_two_three) == [2, 2, 3, 2]
  expect stay_lengths(:two_two_five_five) == [2, 2, 5, 5]
  expect stay_lengths(:three_four) == [3, 4, 4, 3]
  expect stay_lengths(:weeks_from_monday) == [7, 7, 7, 7]
  expect stay_lengths(:weeks_from_friday) == [7, 7, 7, 7]
  expect stay_lengths(:alternate_weekends) == [2, 12, 2, 12]
  expect stay_lengths(:with_wednesdays) == [1, 1, 2, 3]
  expect stay_lengths(:every_weekend) == [2, 5, 2, 5]
}

test "a preset is recognized either way round" (preset: Preset) {
  expect preset_of(preset.cycle()) == preset
  expect preset_of(mirrored(preset.cycle())) == preset
}

expect preset_of(List.filled(7, Home.a)) is none

test "a pattern of three weeks starts a week later, and not a week earlier" {
  monday = days.day_of(2027, 1, 4)
  pattern = Pattern { start: monday, cycle: List.filled(21, Home.a) }.with_night_switched(0)
  expect [0, 7, 14].map(n => pattern.a_week_later().home(monday + n)) == [:a, :b, :a]
}

test "a new length keeps the nights that both lengths have" (pattern: Pattern) {
  changed = pattern.with_weeks(each(1..=max_weeks))
  shared = min(changed.cycle.size, pattern.cycle.size)
  expect changed.start == pattern.start and changed.cycle[..shared] == pattern.cycle[..shared]
}

test "patterns are the same only if they never differ" {
  weekly = Pattern { start: days.day_of(2027, 1, 4), cycle: Preset.every_weekend.cycle() }
  expect weekly.is_same_as(weekly.with_weeks(6))
  expect not weekly.is_same_as(weekly.with_weeks(6).with_night_switched(each(0..42)))
}
