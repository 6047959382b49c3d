// Moves a suggestion's make-up nights to earlier or later weeks.
import ./agreement { Moves }
import ./days { Night, Span }
import ./impact { Block }
import ./make_up { is_spare }
import ./pattern { Home }
import ./suggestions { Advice, Aim, Suggestion }
import ./timeline { Timeline }

pub table Direction | label: Str | sign: Int {
  earlier           | "Earlier"  | -1
  later             | "Later"    | 1
}

// All that decides which nights can be given back for a proposal.
data Room { timelines: [Timeline], proposed: read Moves, years: Span, today: Night }

// A child's make-up night, on the date that was first suggested.
data Given { child: Int, night: Night, to: Home }

fn Room.given_in(self, first: Suggestion) -> List<Given> {
  first.moves
    .map((key, to) => Given { child: key.0, night: key.1, to })
    .filter(it => not @proposed.has((it.child, it.night)))
}

// A night outside the years wouldn't restore their count.
fn Room.can_give(self, given: Given, weeks: Int) -> Bool {
  night = given.night + 7 * weeks
  @years.has(night)
    and @timelines.all(
      it => it.child != given.child or is_spare(it, @proposed, night, given.to.other(), @today)
    )
}

fn Room.fits(self, nights: [Given], weeks: Int) -> Bool { nights.all(it => @can_give(it, weeks)) }

// The nearest week beyond `from` at which the nights fit. Weeks count from their first dates.
fn Room.next(self, nights: [Given], from: Int, direction: Direction) -> Int? {
  for distance in 1..=@years.size() / 7 {
    weeks = from + direction.sign * distance
    if @fits(nights, weeks) { return weeks }
  }

  none
}

fn Room.moves_at(self, nights: [Given], weeks: Int) -> Moves {
  var moves = copy @proposed
  for it in nights { moves[(it.child, Night(it.night + 7 * weeks))] = it.to }

  moves
}

// A suggestion that's `weeks` from its `first` dates, and the week that each button leads to.
pub data Stepped { shown: Suggestion, first: List<Block>, weeks: Int, earlier: Int?, later: Int? }

pub table Stepped.next(self, direction: Direction) -> Int? {
  _ | :earlier => @earlier
  _ | :later   => @later
}

// If the wanted dates can't be given back, as when midnight has overtaken them, it has its first.
fn Room.step_to(self, first: Suggestion, wanted: Int) -> Stepped {
  nights = @given_in(first)
  weeks = if @fits(nights, wanted) { wanted } else { 0 }
  shown = if weeks == 0 {
    first
  } else {
    Suggestion(first.aim, @timelines, @proposed, @moves_at(nights, weeks))
  }

  Stepped {
    shown,
    first: first.added,
    weeks,
    earlier: @next(nights, weeks, :earlier),
    later: @next(nights, weeks, :later),
  }
}

// How many weeks each suggestion has been moved. Midnight can give an aim other first dates, which
// mustn't inherit its steps, so those are part of the key.
pub type Steps = Map<(Aim, List<Block>), Int>

// The advice's suggestions as they're shown, previewed and added.
pub fn options(advice: Advice, proposed: Moves, today: Night, steps: Steps) -> List<Stepped> {
  :options(years, firsts, timelines) = advice else return []
  room = Room { timelines, proposed, years, today }
  firsts.map(it => room.step_to(it, steps.get((it.aim, copy it.added)) else 0))
}
