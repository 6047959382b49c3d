// A list is right if making its changes to my copy gives theirs, and none of them can be left out.
import ./agreement
import ./fixtures { family, march, march_holiday, moves_of, swap_of }
import ./matching { have_same_terms }
import ./samples { Offset, Sample, Who }
import ./setup
import ./timing

fn with_aspect(take holiday: Holiday, other: Holiday, aspect: Aspect) -> Holiday {
  var changed = holiday
  match aspect {
    :name => changed.name = other.name
    :dates => changed.timing = timing.Timing {
      ..other.timing,
      exceptions: changed.timing.exceptions,
    }
    :exact_dates(year) => if other.timing.exceptions.get(year) is some(span) {
      changed.timing.exceptions[year] = span
    } else {
      _ = changed.timing.exceptions.swap_remove(year)
    }
    :sharing => changed.sharing = other.sharing
    :school => changed.school = other.school
    :children => changed.only = other.only
  }

  changed
}

fn changed_holidays(mine: [Holiday], theirs: [Holiday], listed: [Difference]) -> List<Holiday> {
  var kept: List<Holiday?> = mine.map(it => some(it))
  for difference in listed {
    match difference {
      :lone_holiday(:mine, at) => kept[at] = none
      :holiday(at, aspect) =>
        kept[at.mine] = kept[at.mine].map(it => with_aspect(it, theirs[at.theirs], aspect))
      :order(moved) => {
        before = copy kept
        for i, at in moved.sorted_by(it => it.theirs) { kept[moved[i].mine] = before[at.mine] }
      }
      else => {}
    }
  }

  var holidays = kept.filter_map(it => it)
  for difference in listed {
    if difference is :lone_holiday(:theirs, at) {
      holidays.insert(min(at, holidays.size), theirs[at])
    }
  }

  holidays
}

// My copy with just these changes made, as the things that are compared.
fn terms_with(compared: Comparison, listed: [Difference]) -> Terms {
  var terms = Terms(compared.mine)
  terms.holidays = changed_holidays(compared.mine.holidays, compared.theirs.holidays, listed)
  for difference in listed {
    match difference {
      :parent(home, _, name) => terms.parents[Int(home)] = name
      :lone_child(:mine, child) => _ = terms.children.swap_remove(key_of(child.name))
      :lone_child(:theirs, child) => terms.children[key_of(child.name)] = routine(child)
      :pattern(child, other) => terms.children[key_of(child.name)].0 = routine(other).0
      :later_pattern(name, first, mine, theirs) => {
        edit later = terms.children[key_of(name)].2
        expect later.get(first) == mine.map(it => fortnight(it))
        if theirs is some(it) { later[first] = fortnight(it) } else { _ = later.swap_remove(first) }
      }
      :schooling(child, other) => terms.children[key_of(child.name)].1 = other.goes_to_school
      :nights(Nights { span, homes, children }) => for name in children {
        for night in span.nights() {
          key = (key_of(name), night)
          expect terms.nights.get(key) == homes.mine and homes.mine != homes.theirs
          if homes.theirs is some(home) {
            terms.nights[key] = home
          } else {
            _ = terms.nights.swap_remove(key)
          }
        }
      }
      else => {}
    }
  }

  terms
}

data Terms {
  parents: List<Text>,
  children: Map<Text, Routine>,
  holidays: List<Holiday>,
  nights: Map<(Text, Int), Home>,
}

fn key_of(name: Str) -> Text { name.lower_ascii() }

// No sample's pattern is longer than two weeks.
fn fortnight(regular: Pattern) -> List<Home> { List.filled_by(14, night => regular.home(night)) }

type Routine = (List<Home>, Bool, Map<Night, List<Home>>)

fn routine(child: Child) -> Routine {
  later = Map.of(child.later.keys(), first => (first, fortnight(child.later[first])))
  (fortnight(child.pattern), child.goes_to_school, later)
}

fn Terms.new(agreed: Agreement) -> Terms {
  var nights = Map<(Text, Int), Home>()
  for swap in agreed.swaps {
    for key, home in swap.moves {
      child = agreed.children.first_where(it => it.id == key.0) else panic("no such child")
      nights[(key_of(child.name), key.1)] = home
    }
  }

  Terms {
    parents: [agreed.parents.a, agreed.parents.b],
    children: Map.of(agreed.children, it => (key_of(it.name), routine(it))),
    holidays: agreed.holidays,
    nights,
  }
}

type Change =
  | child(Who)
  | step(Who)
  | step_weeks(Who)
  | holiday(Who)
  | swaps
  | rename_parent
  | rename_child(Who)
  | capitals(Who)
  | remove_child(Who)
  | rename_holiday(Who, Who)
  | exact_dates(Who, Offset)
  | move_holiday(Who, Who)
  | copy_holiday(Who)
  | remove_holiday(Who)

// The first five kinds of change take that part from the `other` sample.
fn changed_copy(sample: Sample, other: Sample, changes: [Change], order: List<Who>) -> Agreement {
  var mixed = copy sample
  for change in changes {
    match change {
      :child(who) => mixed.children[who - 1] = other.children[who - 1]
      :step(which) => mixed.steps[which - 1] = other.steps[which - 1]
      :step_weeks(which) => if edit mixed.steps[which - 1] is some(step) {
        step.preset = other.children[which - 1].0
      }
      :holiday(which) => mixed.holidays[which - 1] = other.holidays[which - 1]
      :swaps => mixed.swaps[1] = other.swaps[1]
      else => {}
    }
  }

  var plan = mixed.plan(order: order)
  for change in changes {
    if change is :remove_child(id) { setup.remove_child(edit plan, id) }
    edit agreed = plan.agreement
    (children, holidays) = (agreed.children.size, agreed.holidays.size)
    match change {
      :rename_parent => agreed.parents.a = "Jo"
      :rename_child(who) => agreed.children[who % children].name.add(" Jr")
      :capitals(who) =>
        agreed.children[who % children].name = agreed.children[who % children].name.upper_ascii()
      _ if holidays == 0 => {}
      :rename_holiday(which, name) => agreed.holidays[which % holidays].name = "Break {name}"
      :exact_dates(which, offset) => {
        night = samples.night_at(offset)
        agreed.holidays[which % holidays].timing.exceptions[2028] = days.between(night, night)
      }
      :move_holiday(from, to) => agreed.holidays.swap(from % holidays, to % holidays)
      :copy_holiday(which) =>
        agreed.holidays.push(Holiday { ..agreed.holidays[which % holidays], id: 90 + holidays })
      :remove_holiday(which) => _ = agreed.holidays.remove(which % holidays)
      else => {}
    }
  }

  plan.agreement
}

test "the list has every difference between two copies, and nothing else" (
  sample: Sample,
  other: Sample,
  my_change: Change,
  their_changes: [Change?; 4],
  order: Who,
) {
  set_time_limit(2m)
  mine = changed_copy(sample, other, [my_change], [1, 2, 3])
  theirs =
    changed_copy(sample, other, their_changes.filter_map(it => it), samples.orders[2 * order - 1])
  compared = Comparison(mine, theirs)
  listed = compared.differences
  expect listed.is_empty() == have_same_terms(mine, theirs)

  wanted = Terms { ..Terms(theirs), holidays: compared.theirs.holidays }
  expect terms_with(compared, listed) == wanted
  for at in 0..listed.size {
    expect terms_with(compared, listed[..at] + listed[at + 1..]) != wanted
  }
}

test "holidays that share a name are told apart, and only those that have moved are out of order" {
  var mine = family()
  mine.holidays = [
    march_holiday("Easter", 28, 1, :always(:a)),
    Holiday { ..march_holiday("Birthday", 3, 1, :always(:a)), only: 1 },
    Holiday { ..march_holiday("Birthday", 9, 1, :always(:a)), only: 2 },
  ]
  var theirs = copy mine
  theirs.holidays[2].sharing = :always(:b)
  theirs.holidays.swap(1, 2)
  (mias, leos) = (Places { mine: 1, theirs: 2 }, Places { mine: 2, theirs: 1 })
  expect Comparison(mine, theirs).differences == [:holiday(leos, :sharing), :order([mias, leos])]
}

test "a holiday that's renamed to be just like the next hasn't changed places with it" {
  var mine = family()
  names: List<Text> = ["Trip", "Camp", "Trip"]
  mine.holidays = names[..each(2, 3)].map(name => march_holiday(name, 3, 1, :as_usual))
  var theirs = copy mine
  theirs.holidays[0].name = "Camp"
  expect Comparison(mine, theirs).differences == [:holiday(Places { mine: 0, theirs: 0 }, :name)]
}

test "a second child of one name is only in mine, with their own swapped nights" {
  var mine = family(), theirs = family()
  mine.children[1].name = "MIA"
  mine.add_swap(swap_of(moves_of([2], march(2), march(3), :b), id: 3))
  _ = theirs.children.pop()
  expect Comparison(mine, theirs).differences == [
    :lone_child(:mine, mine.children[1]),
    :nights(Nights {
      span: days.between(march(2), march(3)),
      homes: Homes { mine: :b, theirs: none },
      children: ["MIA"],
    }),
  ]
}

// Every list of up to `size` holidays, from four that share their names and their terms in pairs.
fn alike_holidays(size: Int) -> List<List<Holiday>> {
  if size == 0 { return [[]] }
  kinds = ["Trip", "Camp"].flat_map(
    name => Home.all.map(home => march_holiday(name, 3, 1, :always(home)))
  )
  alike_holidays(size - 1).flat_map(rest => kinds.map(first => [first] + rest)) + [[]]
}

test "the list is right however alike the holidays are" {
  set_time_limit(2m)
  lists = alike_holidays(4)
  for mine in lists {
    for theirs in lists {
      listed = of_holidays(mine, theirs)
      expect changed_holidays(mine, theirs, listed) == theirs
      for at in 0..listed.size {
        expect changed_holidays(mine, theirs, listed[..at] + listed[at + 1..]) != theirs
      }
    }
  }
}

test "a copy that has the parents the other way round is compared by their names" (sample: Sample) {
  mine = sample.plan().agreement
  theirs = Agreement { ..mine, parents: Parents { a: "Sam", b: "Alex" } }
  compared = Comparison(mine, theirs)
  for child in mine.children {
    expect compared.differences.any(it => it is :pattern(changed, _) and changed == child)
    for offset in 0..42 {
      night = samples.night_at(offset)
      turned = compared.theirs.children[child.id - 1]
      expect compared.theirs.parents.name(compared.theirs.place(turned, night).home)
        == theirs.parents.name(theirs.place(child, night).home)
    }
  }

  // This one gives each parent the same nights as mine does.
  expect Comparison(theirs, compared.theirs).differences
    == [:parent(:a, "Sam", "Alex"), :parent(:b, "Alex", "Sam")]
}
