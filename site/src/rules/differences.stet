// All that differs between my copy of the agreement and theirs.
import unicode
import ./agreement { Agreement, Child, Moves, Parents, moved_to }
import ./days { Night, Span }
import ./groups { gather }
import ./holiday { Holiday }
import ./ids
import ./matching { firsts_that_differ, swapped_nights }
import ./pattern { Home, Pattern, mirrored }
import ./timeline { Overnights, Timeline }

pub type Side = mine | theirs

// Where one holiday is in each copy's list.
pub data Places { mine: Int, theirs: Int }

pub type Aspect = name | dates | exact_dates(days.Year) | sharing | school | children

// The home that each copy's swaps give a night, if they give one.
pub data Homes { mine: Home?, theirs: Home? }

pub data Nights { span: Span, homes: Homes, children: List<Text> }

pub type Difference =
  | parent(home: Home, mine: Text, theirs: Text)
  | lone_child(only_in: Side, child: Child)
  | pattern(mine: Child, theirs: Child)
  // A side is none if it has no pattern that begins on that night.
  | later_pattern(child: Text, first: Night, mine: Pattern?, theirs: Pattern?)
  | schooling(mine: Child, theirs: Child)
  | lone_holiday(only_in: Side, at: Int)
  | holiday(places: Places, aspect: Aspect)
  // These are the holidays that have passed another, in my order.
  | order(List<Places>)
  | nights(Nights)

// In these two copies, children who have the same name have the same id, and parents the same home.
pub data Comparison { mine: Agreement, theirs: Agreement, differences: List<Difference> }

pub fn Comparison.new(my_copy: Agreement, their_copy: Agreement) -> Comparison {
  (mine, theirs) = ids.aligned(my_copy, facing(my_copy.parents, their_copy))
  differences = of_parents(my_copy, their_copy)
    + of_children(mine.children, theirs.children)
    + of_holidays(mine.holidays, theirs.holidays)
    + of_nights(swapped_nights(mine.swaps), swapped_nights(theirs.swaps), everyone(mine, theirs))
      .map(it => Difference.nights(it))
  Comparison { mine, theirs, differences }
}

pub fn Comparison.copy_of(self, side: Side) -> read Agreement {
  if side == :mine { @mine } else { @theirs }
}

// A year's overnights, which are none in a copy that doesn't have the child.
pub data Recount { year: Int, mine: Overnights?, theirs: Overnights?, children: List<Text> }

// The counts that differ, this year and next. Children whose numbers are the same share one.
pub fn Comparison.recounts(self, this_year: days.Year) -> List<Recount> {
  var named = List<((Int, Overnights?, Overnights?), Text)>()
  for year in this_year..=this_year + 1 {
    for child in everyone(@mine, @theirs) {
      (mine, theirs) = (overnights(@mine, child.id, year), overnights(@theirs, child.id, year))
      if mine != theirs { named.push(((year, mine, theirs), child.name)) }
    }
  }

  gather(named).map(((it, children)) => Recount { year: it.0, mine: it.1, theirs: it.2, children })
}

fn overnights(agreed: Agreement, id: Int, year: Int) -> Overnights? {
  whole = days.whole_year(year)
  nights = Timeline(agreed, try agreed.children.first_where(it => it.id == id), whole)
  Overnights(nights, whole)
}

// Whoever sets up a calendar comes first in it. If the parents have changed places in theirs, it's
// turned round, so that the list and the counts show what would change for each of them by name.
fn facing(mine: Parents, theirs: Agreement) -> Agreement {
  opposite = Parents { a: theirs.parents.b, b: theirs.parents.a }
  if names_shared(mine, opposite) <= names_shared(mine, theirs.parents) { return theirs }

  var turned = Agreement { ..theirs, parents: opposite }
  for edit child in turned.children {
    child.pattern.cycle = mirrored(child.pattern.cycle)
    for _, edit later in child.later { later.cycle = mirrored(later.cycle) }
  }

  for edit holiday in turned.holidays { holiday.sharing = holiday.sharing.mirrored() }
  for edit swap in turned.swaps {
    for _, edit home in swap.moves { home = home.other() }
    for _, edit home in swap.unchanged { home = home.other() }
  }

  turned
}

fn names_shared(these: Parents, those: Parents) -> Int {
  Home.all.count(home => unicode.name_key(these.name(home)) == unicode.name_key(those.name(home)))
}

fn of_parents(mine: Agreement, theirs: Agreement) -> List<Difference> {
  Home.all
    .filter(home => mine.parents.name(home) != theirs.parents.name(home))
    .map(home => Difference.parent(home, mine.parents.name(home), theirs.parents.name(home)))
}

fn everyone(mine: Agreement, theirs: Agreement) -> List<Child> {
  mine.children + lone(theirs.children, mine.children)
}

fn lone(these: [Child], those: [Child]) -> List<Child> {
  these.filter(child => not those.any(it => it.id == child.id))
}

fn of_children(mine: [Child], theirs: [Child]) -> List<Difference> {
  var found = lone(mine, theirs).map(it => Difference.lone_child(:mine, it))
    + lone(theirs, mine).map(it => Difference.lone_child(:theirs, it))
  for child in mine {
    other = theirs.first_where(it => it.id == child.id) else continue
    if not child.pattern.is_same_as(other.pattern) { found.push(:pattern(child, other)) }
    for first in firsts_that_differ(child.later, other.later) {
      found.push(:later_pattern(child.name, first, child.later.get(first), other.later.get(first)))
    }

    if child.goes_to_school != other.goes_to_school { found.push(:schooling(child, other)) }
  }

  found
}

fn of_holidays(mine: [Holiday], theirs: [Holiday]) -> List<Difference> {
  pairs = pair_up(mine, theirs)
  var found = List<Difference>()
  for at in 0..mine.size {
    if not pairs.any(it => it.mine == at) { found.push(:lone_holiday(:mine, at)) }
  }

  for at in 0..theirs.size {
    if not pairs.any(it => it.theirs == at) { found.push(:lone_holiday(:theirs, at)) }
  }

  for pair in pairs {
    for aspect in aspects(mine[pair.mine], theirs[pair.theirs]) {
      found.push(:holiday(pair, aspect))
    }
  }

  moved = pairs.filter(one => pairs.any(it => (it.mine < one.mine) != (it.theirs < one.theirs)))
  if not moved.is_empty() { found.push(:order(moved)) }
  found
}

// Two holidays are one if they have the same name, or differ in nothing else. Names can repeat, so
// the most alike are paired first.
fn pair_up(mine: [Holiday], theirs: [Holiday]) -> List<Places> {
  names = theirs.map(it => unicode.name_key(it.name))
  var choices = List<(Bool, Int, Places)>()
  for i, holiday in mine {
    name = unicode.name_key(holiday.name)
    for j, other in theirs {
      (is_renamed, changed) = (name != names[j], aspects(holiday, other).size)
      if is_renamed and changed > 1 { continue }
      choices.push((is_renamed, changed, Places { mine: i, theirs: j }))
    }
  }

  var pairs = List<Places>()
  for (_, _, pair) in choices.sorted_by(it => (it.0, it.1)) {
    if not pairs.any(it => it.mine == pair.mine or it.theirs == pair.theirs) { pairs.push(pair) }
  }

  pairs.sort_by(it => it.mine)
  while crossed_twins(pairs, mine, theirs) is some((upper, lower)) {
    (pairs[upper].theirs, pairs[lower].theirs) = (pairs[lower].theirs, pairs[upper].theirs)
  }

  pairs
}

// Two holidays that are just alike in either copy can't be said to have passed each other.
fn crossed_twins(pairs: [Places], mine: [Holiday], theirs: [Holiday]) -> (Int, Int)? {
  for lower, one in pairs {
    for upper, other in pairs[..lower] {
      if other.theirs < one.theirs { continue }
      if mine[one.mine] == mine[other.mine] or theirs[one.theirs] == theirs[other.theirs] {
        return (upper, lower)
      }
    }
  }

  none
}

fn aspects(mine: Holiday, theirs: Holiday) -> List<Aspect> {
  // This stops being true if holidays get a new field that isn't compared here.
  claim result.is_empty() == (Holiday { ..mine, id: theirs.id } == theirs)

  (this, that) = (mine.timing, theirs.timing)
  var found = List<Aspect>()
  if mine.name != theirs.name { found.push(:name) }
  if (this.anchor, this.offset, this.nights) != (that.anchor, that.offset, that.nights) {
    found.push(:dates)
  }

  found += years_changed(this.exceptions, that.exceptions).map(year => Aspect.exact_dates(year))
  if mine.sharing != theirs.sharing { found.push(:sharing) }
  if mine.school != theirs.school { found.push(:school) }
  if mine.only != theirs.only { found.push(:children) }
  found
}

fn years_changed(mine: Map<days.Year, Span>, theirs: Map<days.Year, Span>) -> List<days.Year> {
  claim result.is_empty() == (mine == theirs)

  changed = mine.keys().filter(year => mine.get(year) != theirs.get(year))
  (changed + theirs.keys().filter(year => not mine.has(year))).sorted()
}

fn homes_on(mine: Moves, theirs: Moves, child: Int, night: Int) -> Homes {
  Homes { mine: moved_to(mine, child, night), theirs: moved_to(theirs, child, night) }
}

spec fn differs(
  mine: Moves,
  theirs: Moves,
  children: [Child],
  name: Text,
  night: Night,
  homes: Homes,
) -> Bool {
  homes.mine != homes.theirs and any child in children {
    child.name == name and homes == homes_on(mine, theirs, child.id, night)
  }
}

fn of_nights(mine: Moves, theirs: Moves, children: [Child]) -> List<Nights> {
  // A night is listed just when the swaps differ on it, and with the home that each gives it.
  claim every name: Text {
    every night: Night {
      every homes: Homes {
        (any it in result {
          it.span.has(night) and it.homes == homes and it.children.has(name)
        }) == differs(mine, theirs, children, name, night, homes)
      }
    }
  }

  nights = Set.of((mine.keys() + theirs.keys()).map(key => key.1)).keys().sorted()
  prove every night: Night {
    every child: Int {
      if mine.has((child, night)) or theirs.has((child, night)) { nights.has(night) }
    }
  }

  var named = List<((Span, Homes), Text)>()
  for at, child in children {
    invariant every name: Text {
      every night: Night {
        every homes: Homes {
          (any it in named { it.0.0.has(night) and it.0.1 == homes and it.1 == name })
            == differs(mine, theirs, children[..at], name, night, homes)
        }
      }
    }

    named += runs(mine, theirs, child.id, nights).map(it => (it, child.name))
  }

  gather(named)
    .map(((run, names)) => Nights { span: run.0, homes: run.1, children: names })
    .sorted_by(it => it.span.first)
}

// Each run of a child's nights that the two copies' swaps treat differently, all in the same way.
fn runs(mine: Moves, theirs: Moves, child: Int, nights: [Night]) -> List<(Span, Homes)> {
  claim every night: Night {
    every homes: Homes {
      (any run in result { run.0.has(night) and run.1 == homes })
        == (nights.has(night)
          and homes.mine != homes.theirs
          and homes == homes_on(mine, theirs, child, night))
    }
  }

  var found = List<(Span, Homes)>()
  for night in nights {
    homes = homes_on(mine, theirs, child, night)
    if homes.mine == homes.theirs { continue }
    if edit found.last() is some(run) and run.0.last == night - 1 and run.1 == homes {
      run.0.last = night
    } else {
      found.push((days.between(night, night), homes))
    }
  }

  found
}
