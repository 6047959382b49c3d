// Moves a suggestion's make-up nights to earlier or later weeks.
import ./agreement { Moves }
import ./days { Night, Span }
import ./impact { Block }
import ./make_up { is_spare, makes_up_in, restores_count, shift }
import ./pattern { Home }
import ./suggestions { Advice, Aim, Suggestion }
import ./timeline { Entry, Timeline }

pub table Direction | label: Str | sign: Int {
  earlier           | "Earlier"  | -1
  later             | "Later"    | 1
}

// All that decides which nights can be given back for a proposal.
data Room { timelines: [Timeline], proposed: read Moves, years: Span, today: Night }

// A child's make-up night, on the date that was first suggested.
data Given { child: Int, night: Night, to: Home }

fn Room.given_in(self, first: Suggestion) -> List<Given> {
  claim @are_given_in(first.moves, result)

  first.moves
    .map((key, to) => Given { child: key.0, night: key.1, to })
    .filter(it => not @proposed.has((it.child, it.night)))
}

// A night outside the years wouldn't restore their count.
fn Room.can_give(self, given: Given, weeks: Int) -> Bool {
  night = Night.of(given.night + 7 * weeks) else return false
  @years.has(night)
    and not @proposed.has((given.child, night))
    and @timelines.all(
      it => it.child != given.child or is_spare(it, @proposed, night, given.to.other(), @today)
    )
}

fn Room.fits(self, nights: [Given], weeks: Int) -> Bool {
  claim result == @are_free(nights, weeks)

  nights.all(it => @can_give(it, weeks))
}

// The nearest week beyond `from` at which the nights fit. Weeks count from their first dates.
fn Room.next(self, nights: [Given], from: Int, direction: Direction) -> Int? {
  claim if result is some(to) { is_beyond(from, direction, to) and @are_free(nights, to) }
  claim every weeks: Int {
    if @are_free(nights, from) and is_beyond(from, direction, weeks) and @are_free(nights, weeks) {
      result is some(to) and not is_beyond(weeks, direction, to)
    }
  }

  for distance in 1..=@years.size() / 7 + 1 {
    weeks = from + direction.sign * distance
    if @fits(nights, weeks) { return weeks }
  }

  none
}

fn Room.moves_at(self, nights: [Given], weeks: Int) -> Moves {
  claim if nights.all_distinct(it => (it.child, it.night)) { @is_laid(nights, weeks, result) }

  var moves = copy @proposed
  for given in nights {
    moves[(given.child, Night(given.night + 7 * weeks))] = given.to
  }

  moves
}

// A suggestion that's `weeks` from its `first` dates, and the week that each button leads to.
pub data Stepped { shown: Suggestion, first: List<Block>, weeks: Int, earlier: Int?, later: Int? }

pub table Stepped.next(self, direction: Direction) -> Int? {
  _ | :earlier => @earlier
  _ | :later   => @later
}

// If the wanted dates can't be given back, as when midnight has overtaken them, it has its first.
fn Room.step_to(self, first: Suggestion, wanted: Int) -> Stepped {
  claim if @is_made_up_by(first.moves) {
    @is_made_up_by(result.shown.moves)
      and @has_place_for(first.moves, result.weeks)
      and are_moved(@proposed, first.moves, result.weeks, result.shown.moves)
      and every direction: Direction {
        @is_next(first.moves, result.weeks, direction, result.next(direction))
      }
  }

  claim identical(result.first, first.added)
  claim result.weeks == if @has_place_for(first.moves, wanted) { wanted } else { 0 }
  claim if result.weeks == 0 {
    identical(result.shown, first)
  } else {
    result.shown.aim == first.aim and result.shown.shows_its_nights(@timelines, @proposed)
  }

  nights = @given_in(first)
  weeks = if @fits(nights, wanted) { wanted } else { 0 }
  shown = if weeks == 0 {
    first
  } else {
    Suggestion(first.aim, @timelines, @proposed, @moves_at(nights, weeks))
  }

  prove every any_weeks: Int {
    @are_free(nights, any_weeks) == @has_place_for(first.moves, any_weeks)
  }

  prove if @is_made_up_by(first.moves) {
    @are_free(nights, weeks)
      and @is_made_up_by(shown.moves)
      and are_moved(@proposed, first.moves, weeks, shown.moves)
  } by {
    @first_dates_are_free(first.moves, nights)
    @moving_keeps_the_rules(first.moves, nights, weeks, shown.moves)
  }

  Stepped {
    shown,
    first: first.added,
    weeks,
    earlier: @next(nights, weeks, :earlier),
    later: @next(nights, weeks, :later),
  }
}

// How many weeks each suggestion has been moved. Midnight can give an aim other first dates, which
// mustn't inherit its steps, so those are part of the key.
pub type Steps = Map<(Aim, List<Block>), Int>

// The advice's suggestions as they're shown, previewed and added.
pub fn options(advice: Advice, proposed: Moves, today: Night, steps: Steps) -> List<Stepped> {
  claim if advice is :options(years, firsts, timelines) {
    result.size == firsts.size and every i, first in firsts {
      room = Room { timelines, proposed, years, today }
      if room.is_made_up_by(first.moves) {
        room.is_made_up_by(result[i].shown.moves)
          and room.has_place_for(first.moves, result[i].weeks)
          and every direction: Direction {
            room.is_next(first.moves, result[i].weeks, direction, result[i].next(direction))
          }
      }
    }
  } else {
    result.is_empty()
  }

  :options(years, firsts, timelines) = advice else return []
  room = Room { timelines, proposed, years, today }
  firsts.map(it => room.step_to(it, steps.get((it.aim, copy it.added)) else 0))
}

pub fn Stepped.step(self, direction: Direction, edit steps: Steps) {
  if @next(direction) is some(weeks) { steps[(@shown.aim, copy @first)] = weeks }
}

// The rest says what the claims mean, and proves that moved nights still restore the count.

// Whether `moves` is the proposal with make-up nights that keep all their rules.
spec fn Room.is_made_up_by(self, moves: Moves) -> Bool {
  makes_up_in(@timelines, @proposed, moves, @years, @today)
}

// Whether a child's night could be given back to this home.
spec fn Room.is_free(self, id: Int, day: Int, to: Home) -> Bool {
  night = Night.of(day) else return false
  @years.has(night) and not @proposed.has((id, night)) and every child in @timelines {
    child.child != id
      or (night > @today
        and child.is_at(to.other(), night)
        and child.entries[night - child.first].layer == :pattern
        and not child.entries[night - child.first].is_spoken_for)
  }
}

// Whether each make-up night in `first` could be given back this many weeks from its date.
spec fn Room.has_place_for(self, first: Moves, weeks: Int) -> Bool {
  every key, to in first { @proposed.has(key) or @is_free(key.0, key.1 + 7 * weeks, to) }
}

// Whether `next` is the nearest week beyond `from` that has a place, or none if no week has.
spec fn Room.is_next(self, first: Moves, from: Int, direction: Direction, next: Int?) -> Bool {
  (next is not some(to) or (is_beyond(from, direction, to) and @has_place_for(first, to)))
    and every weeks: Int {
      if is_beyond(from, direction, weeks) and @has_place_for(first, weeks) {
        next is some(to) and not is_beyond(weeks, direction, to)
      }
    }
}

spec fn is_beyond(from: Int, direction: Direction, weeks: Int) -> Bool {
  if direction == :later { weeks > from } else { weeks < from }
}

// Whether `moves` is the proposal with the make-up nights of `first`, each for the same child and
// the same parent, this many weeks from its date.
pub spec fn are_moved(proposed: Moves, first: Moves, weeks: Int, moves: Moves) -> Bool {
  every child: Int {
    every night: Night {
      moves.get((child, night))
        == if proposed.has((child, night)) {
          proposed.get((child, night))
        } else if Night.of(night - 7 * weeks) is some(was) and not proposed.has((child, was)) {
          first.get((child, was))
        } else {
          none
        }
    }
  }
}

spec fn Room.are_given_in(self, first: Moves, nights: [Given]) -> Bool {
  nights.all_distinct(it => (it.child, it.night)) and every it: Given {
    nights.has(it)
      == (first.get((it.child, it.night)) == it.to and not @proposed.has((it.child, it.night)))
  }
}

spec fn Room.are_free(self, nights: [Given], weeks: Int) -> Bool {
  every it in nights { @is_free(it.child, it.night + 7 * weeks, it.to) }
}

// How many more nights these give a child with parent A, whichever week they're in.
spec fn gain(nights: [Given], child: Int) -> Int {
  nights.sum(it => if it.child != child { 0 } else if it.to == :a { 1 } else { -1 })
}

// Where a child would sleep with the proposal, and with these nights given back `weeks` on.
spec fn Room.home_with(self, nights: [Given], weeks: Int, child: Timeline, entry: Entry) -> Home {
  if nights.any(it => it.child == child.child and it.night + 7 * weeks == entry.night) {
    entry.home.other()
  } else {
    child.home_after(@proposed, entry)
  }
}

proof fn Room.each_night_counts_once(self, nights: [Given], weeks: Int, child: Timeline) {
  require @timelines.has(child) and @are_free(nights, weeks)
  require nights.all_distinct(it => (it.child, it.night))
  claim child.entries.count(
    it => @years.has(it.night) and @home_with(nights, weeks, child, it) == :a
  ) == child.overnights_after(@proposed, :a, @years) + gain(nights, child.child)

  if nights.last() is some(last) {
    spec rest = nights[..nights.size - 1]
    @each_night_counts_once(rest, weeks, child)
    if last.child == child.child {
      count_differs_at(
        child.entries,
        last.night + 7 * weeks - child.first,
        it => @years.has(it.night) and @home_with(rest, weeks, child, it) == :a,
        it => @years.has(it.night) and @home_with(nights, weeks, child, it) == :a,
      )
    }
  }
}

// Whether `moves` is the proposal with these nights, `weeks` on.
spec fn Room.is_laid(self, nights: [Given], weeks: Int, moves: Moves) -> Bool {
  (every it in nights {
    Night.of(it.night + 7 * weeks) is some(night) and moves.get((it.child, night)) == it.to
  })
    and every key: (Int, Night) {
      moves.get(key) == @proposed.get(key)
        or any it in nights { it.child == key.0 and it.night + 7 * weeks == key.1 }
    }
}

// The nights make the same difference to each count, whichever week they're in.
proof fn Room.any_week_will_do(self, nights: [Given], weeks: Int, moves: Moves, child: Timeline) {
  require @timelines.has(child) and @are_free(nights, weeks) and @is_laid(nights, weeks, moves)
  require nights.all_distinct(it => (it.child, it.night))
  claim shift(child, moves, @years) == shift(child, @proposed, @years) + gain(nights, child.child)

  @each_night_counts_once(nights, weeks, child)
  prove every entry in child.entries {
    child.home_after(moves, entry) == @home_with(nights, weeks, child, entry)
  }
}

proof fn Room.first_dates_are_free(self, first: Moves, nights: [Given]) {
  require @are_given_in(first, nights) and @is_made_up_by(first)
  claim @are_free(nights, 0) and @is_laid(nights, 0, first)

  prove every key, to in first {
    @proposed.get(key) == to or nights.has(Given { child: key.0, night: key.1, to })
  }
}

proof fn Room.moving_keeps_the_rules(
  self,
  first: Moves,
  nights: [Given],
  weeks: Int,
  moves: Moves,
) {
  require @are_given_in(first, nights) and @is_made_up_by(first)
  require @are_free(nights, weeks) and @is_laid(nights, weeks, moves)
  claim @is_made_up_by(moves) and are_moved(@proposed, first, weeks, moves)

  @first_dates_are_free(first, nights)

  prove every child in @timelines { restores_count(child, moves, @years) } by {
    @any_week_will_do(nights, 0, first, child)
    @any_week_will_do(nights, weeks, moves, child)
    timeline.overnights_add_up(child, moves, @years)
  }
}
