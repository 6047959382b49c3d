// Taking an agreed swap out of the agreement, and where its nights then go.
import ./agreement { Agreement, Child, Moves, Swap, latest_move, moved_to }
import ./days { Night }
import ./pattern { Home }

// Whether the nights that the swap at `gone` decided are back where they were before it, and no
// other night has moved.
pub spec fn undoes_swap(was: Agreement, now: Agreement, gone: Int) -> Bool {
  every child in was.children {
    every night: Night {
      if moved_to(was.swaps[gone].moves, child.id, night) is none
          or any later in gone + 1..was.swaps.size {
            moved_to(was.swaps[later].moves, child.id, night) is not none
          } {
        now.place(child, night) == was.place(child, night)
      } else {
        now.place(child, night) == Agreement { ..was, swaps: was.swaps[..gone] }.place(child, night)
      }
    }
  }
}

spec fn latest_of(earlier: [Swap], later: [Swap], child: Int, night: Int) -> Home? {
  if latest_move(later, child, night) is some(home) { return home }
  latest_move(earlier, child, night)
}

proof fn later_swaps_win(earlier: [Swap], later: [Swap], child: Int, night: Int) {
  claim latest_move(earlier + later, child, night) == latest_of(earlier, later, child, night)

  if later.size > 0 {
    later_swaps_win(earlier, later[..later.size - 1], child, night)
  }
}

pub fn remove_swap(edit agreed: Agreement, at: Int) -> Swap {
  require 0 <= at < agreed.swaps.size

  spec was = old agreed
  claim identical(agreed, Agreement { ..was, swaps: agreed.swaps })
    and identical(result, was.swaps[at])
  claim identical(agreed.swaps[..], was.swaps[..at] + was.swaps[at + 1..])
  claim undoes_swap(was, agreed, at)

  // The later swaps win as they did, and where none has the night, the earlier ones decide.
  prove every child in was.children {
    every night: Night {
      latest_move(was.swaps[..at] + was.swaps[at + 1..], child.id, night)
          == latest_of(was.swaps[..at], was.swaps[at + 1..], child.id, night)
        and latest_move(was.swaps, child.id, night)
          == latest_of(was.swaps[..at + 1], was.swaps[at + 1..], child.id, night)
    }
  } by {
    later_swaps_win(was.swaps[..at], was.swaps[at + 1..], child.id, night)
    later_swaps_win(was.swaps[..at + 1], was.swaps[at + 1..], child.id, night)
  }

  agreed.swaps.remove(at)
}

// Where each of a swap's nights would be without it.
pub fn moves_back(agreed: Agreement, at: Int) -> Moves {
  require 0 <= at < agreed.swaps.size

  claim if agreed.children.all_distinct(it => it.id) {
    follows_for(result, agreed.swaps[at].moves.keys(), without_swap(agreed, at), agreed.children)
  }

  without = without_swap(agreed, at)
  keys = agreed.swaps[at].moves.keys()
  var back = Moves()
  for done, key in keys {
    invariant if agreed.children.all_distinct(it => it.id) {
      follows_for(back, keys[..done], without, agreed.children)
    }

    child = agreed.children.first_where(it => it.id == key.0) else continue
    back[key] = without.place(child, key.1).home
  }

  back
}

fn without_swap(agreed: Agreement, at: Int) -> Agreement {
  Agreement { ..agreed, swaps: agreed.swaps[..at] + agreed.swaps[at + 1..] }
}

// Whether `moves` has these children's `nights` and no others, each at its home in `agreed`.
spec fn follows_for(
  moves: Moves,
  nights: [(Int, Night)],
  agreed: Agreement,
  children: [Child],
) -> Bool {
  every child in children {
    every night: Night {
      moves.get((child.id, night))
        == if nights.has((child.id, night)) { some(agreed.place(child, night).home) } else { none }
    }
  }
}
