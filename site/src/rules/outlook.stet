// What saving a later pattern would change, for its form to show first.
import ./agreement { Agreement, Child, moved_to }
import ./days { Night, Span }
import ./groups { gather }
import ./impact { Block, has_night }
import ./later_patterns { Change }
import ./pattern { Home }
import ./timeline { Overnights, Timeline }

// One child's year, with their longest stretch away from each parent.
pub data Standing { overnights: Overnights, away_from_a: Span?, away_from_b: Span?, searched: Span }

pub fn Standing.away_from(self, home: Home) -> Span? {
  if home == :a { @away_from_a } else { @away_from_b }
}

// Children whose figures are the same share one.
pub data YearAhead { year: Int, now: Standing, afterwards: Standing, children: List<Text> }

// The nights that would leave the stay of the swap at this place in the agreement's list.
pub data BrokenStay { at: Int, leaving: List<Block> }

pub data Outlook { years: List<YearAhead>, earliest_past: Night?, broken: List<BrokenStay> }

// An affected child, with their patterns as they are and as they would be.
data Affected { now: Child, afterwards: Child }

pub fn Outlook.new(agreed: Agreement, change: Change, today: Night) -> Outlook {
  affected = agreed.children
    .filter(it => change.is_for(it))
    .map(it => Affected { now: it, afterwards: change.applied_to(it) })
  var broken = List<BrokenStay>()
  for at in 0..agreed.swaps.size {
    leaving = leaving_stay(agreed, at, affected)
    if not leaving.is_empty() { broken.push(BrokenStay { at, leaving }) }
  }

  Outlook {
    years: years_shown(change).flat_map(year => year_ahead(agreed, affected, year)),
    earliest_past: affected.filter_map(it => earliest_moved(agreed, it, today)).min(),
    broken,
  }
}

// The first night's year and the next, and the year that a moved first night leaves.
fn years_shown(change: Change) -> List<Int> {
  year = days.year_of(change.first)
  years = Set.of([year, year + 1, days.year_of(change.replaces else change.first)])
  years.keys().filter(it => it <= days.last_year).sorted()
}

fn year_ahead(agreed: Agreement, affected: [Affected], year: Int) -> List<YearAhead> {
  whole = days.whole_year(year)
  now = timeline.around(Agreement { ..agreed, children: affected.map(it => it.now) }, whole)
  then = timeline.around(Agreement { ..agreed, children: affected.map(it => it.afterwards) }, whole)
  named = List.filled_by(
    now.size,
    i => ((Standing(now[i], whole), Standing(then[i], whole)), now[i].name),
  )
  gather(named).map(((it, children)) => YearAhead { year, now: it.0, afterwards: it.1, children })
}

fn Standing.new(nights: Timeline, year: Span) -> Standing {
  Standing {
    overnights: Overnights(nights, year),
    away_from_a: nights.longest_away(:a, year),
    away_from_b: nights.longest_away(:b, year),
    searched: nights.span(),
  }
}

spec fn would_move(agreed: Agreement, child: Affected, night: Night) -> Bool {
  agreed.place(child.now, night).home != agreed.place(child.afterwards, night).home
}

// The first night before today that would move, in any year.
fn earliest_moved(agreed: Agreement, child: Affected, today: Night) -> Night? {
  require child.now.id == child.afterwards.id

  claim if result is some(night) { night < today and would_move(agreed, child, night) }
  claim every night: Night {
    if night < (result else today) { not would_move(agreed, child, night) }
  }

  for night in days.all_years.first..today {
    // The patterns are quick to compare, while the holidays take time to work out.
    if child.now.regular_home(night) != child.afterwards.regular_home(night)
        and agreed.place(child.now, night).layer == :pattern {
      return night
    }
  }

  none
}

// Whether the swap at `at` was agreed with this night at this home, where it still is and wouldn't
// be.
spec fn leaves(agreed: Agreement, at: Int, child: Affected, night: Night, home: Home) -> Bool {
  opaque

  (swap, id) = (agreed.swaps[at], child.now.id)
  (moved_to(swap.moves, id, night) == home or moved_to(swap.unchanged, id, night) == home)
    and agreed.place(child.now, night).home == home
    and would_move(agreed, child, night)
}

fn leaving_stay(agreed: Agreement, at: Int, affected: [Affected]) -> List<Block> {
  require 0 <= at < agreed.swaps.size and every it in affected { it.now.id == it.afterwards.id }

  claim every name: Text {
    every night: Night {
      every to: Home {
        has_night(result, name, night, to) == any child in affected {
          child.now.name == name and leaves(agreed, at, child, night, to.other())
        }
      }
    }
  }

  var named = List<((Span, Home), Text)>()
  for done, child in affected {
    invariant every name: Text {
      every night: Night {
        every to: Home {
          (any it in named { it.0.0.has(night) and it.0.1 == to and it.1 == name })
            == any one in affected[..done] {
              one.now.name == name and leaves(agreed, at, one, night, to.other())
            }
        }
      }
    }

    named += runs_leaving(agreed, at, child).map(run => (run, child.now.name))
  }

  gather(named)
    .map(((key, children)) => Block { span: key.0, to: key.1, children })
    .sorted_by(it => it.span.first)
}

// Each run of nights, with the home that it would go to.
fn runs_leaving(agreed: Agreement, at: Int, child: Affected) -> List<(Span, Home)> {
  require 0 <= at < agreed.swaps.size and child.now.id == child.afterwards.id

  claim every night: Night {
    every to: Home {
      (any run in result { run.0.has(night) and run.1 == to })
        == leaves(agreed, at, child, night, to.other())
    }
  }

  days.runs_of(nights_leaving(agreed, at, child, :a)).map(run => (run, Home.b))
    + days.runs_of(nights_leaving(agreed, at, child, :b)).map(run => (run, Home.a))
}

// A swap keeps the nights that it moved, so only those that were at that home already can leave.
fn nights_leaving(agreed: Agreement, at: Int, child: Affected, home: Home) -> List<Int> {
  require 0 <= at < agreed.swaps.size and child.now.id == child.afterwards.id

  claim every night: Night { result.has(night) == leaves(agreed, at, child, night, home) }

  prove every night: Night {
    if moved_to(agreed.swaps[at].moves, child.now.id, night) is not none {
      not would_move(agreed, child, night)
    }
  }

  stay = agreed.swaps[at].unchanged
  stay.keys()
    .filter(key => key.0 == child.now.id and stay[key] == home)
    .map(key => Int(key.1))
    .filter(
      night => agreed.place(child.now, night).home == home
        and agreed.place(child.afterwards, night).home != home
    )
    .sorted()
}
