import ./agreement { Parents }
import ./fixtures { family, in_2027, march, moves_of, swap_of }
import ./pattern { Pattern }
import ./samples { Sample }

test "two copies have the same terms, however each came to be written down" (sample: Sample) {
  ours = sample.plan().agreement
  var theirs = copy ours
  match each(0..5) {
    0 => for edit holiday in theirs.holidays { holiday.id += 50 }
    1 => for edit swap in theirs.swaps {
      swap = Swap { ..swap, id: swap.id + 50, title: "Trip", agreed_on: march(2) }
    }
    2 => for edit child in theirs.children {
      child.pattern = Pattern { ..child.pattern.with_weeks(4), start: child.pattern.start + 14 }
    }
    3 => for edit child in theirs.children {
      child.later = Map.of(child.later.keys().reversed(), first => {
        later = child.later[first]
        (first, Pattern { ..later.with_weeks(4), start: later.start + 14 })
      })
    }
    else => {
      var all = Moves()
      for swap in ours.swaps {
        for key, home in swap.moves { all[key] = home }
      }

      theirs.swaps = [Swap { ..swap_of(all, id: 50), agreed_on: march(2) }]
    }
  }

  expect have_same_terms(ours, theirs) and have_same_terms(theirs, ours)
}

test "a copy with any one term changed doesn't have the same terms" (sample: Sample) {
  ours = sample.plan().agreement
  var theirs = copy ours
  match each(0..9) {
    0 => theirs.parents = Parents { a: ours.parents.b, b: ours.parents.a }
    1 => theirs.children[2].name = "Zoe"
    2 => theirs.holidays[0].only = if ours.holidays[0].only == 1 { 2 } else { 1 }
    3 => theirs.children[2].goes_to_school = not ours.children[2].goes_to_school
    4 => theirs.children[2].pattern = ours.children[2].pattern.with_weeks(6).with_night_switched(41)
    5 => _ = theirs.children.pop()
    6 => theirs.holidays.reverse()
    7 => theirs.holidays[2].timing.nights += 1
    else => {
      night = samples.night_at(0)
      moves = moves_of([3], night, night, ours.place(ours.children[2], night).home.other())
      theirs.add_swap(Swap { ..swap_of(moves, id: 50), agreed_on: march(2) })
    }
  }

  expect not have_same_terms(ours, theirs) and not have_same_terms(theirs, ours)
}

test "a later pattern that's gone, moved or changed by one night is another term" {
  ours = fixtures.stepped_up()
  var theirs = copy ours
  edit later = theirs.children[1].later
  step = later.swap_remove(in_2027(9, 6)) else panic("there's no step-up")
  match each(0..3) {
    0 => {}
    // This moves no night, since Alex has 6 September either way.
    1 => later[in_2027(9, 7)] = step
    else => later[in_2027(9, 6)] = step.with_weeks(6).with_night_switched(41)
  }

  expect not have_same_terms(ours, theirs) and not have_same_terms(theirs, ours)
}

test "a copy that has one name twice matches nothing" {
  var twice = family()
  twice.children[1].name = "mia"
  var once = family()
  _ = once.children.pop()
  for other in [family(), once, copy twice] {
    expect not have_same_terms(twice, other) and not have_same_terms(other, twice)
  }
}
