// Taking a child out of the agreement, without moving a sibling's nights.
import ./agreement { Agreement, Swap, holiday_home, latest_move }
import ./days { Night }
import ./holiday { Holiday }

// Takes the child's own holidays and swaps too.
pub fn remove_child(edit agreed: Agreement, id: Int) {
  spec was = old agreed
  claim identical(agreed.children, was.children.filter(it => it.id != id))
  claim every other: Int {
    agreed.holidays.count(it => it.id == other) <= was.holidays.count(it => it.id == other)
  }

  claim every other: Int {
    agreed.swaps.count(it => it.id == other) <= was.swaps.count(it => it.id == other)
  }

  claim every child in agreed.children {
    every night: Night { agreed.place(child, night) == was.place(child, night) }
  }

  agreed.children.retain(child => child.id != id)
  agreed.holidays = holidays_without(agreed.holidays, id)
  agreed.swaps = swaps_without(agreed.swaps, id)
}

fn holidays_without(holidays: [Holiday], gone: Int) -> List<Holiday> {
  claim every child: Int {
    every night: Night {
      child == gone or holiday_home(result, child, night) == holiday_home(holidays, child, night)
    }
  }

  holidays.filter(it => it.only != gone)
}

fn swaps_without(swaps: [Swap], gone: Int) -> List<Swap> {
  claim moves_others_alike(result, swaps, gone)
  claim every id: Int {
    result.count(it => it.id == id) <= swaps.count(it => it.id == id)
  }

  var kept = List<Swap>()
  for at, swap in swaps {
    invariant moves_others_alike(kept, swaps[..at], gone)

    var moves = swap.moves, unchanged = swap.unchanged
    moves.retain((key, _) => key.0 != gone)
    unchanged.retain((key, _) => key.0 != gone)
    if not moves.is_empty() { kept.push(Swap { ..swap, moves, unchanged }) }
  }

  kept
}

spec fn moves_others_alike(these: [Swap], those: [Swap], besides: Int) -> Bool {
  every child: Int {
    every night: Night {
      child == besides or latest_move(these, child, night) == latest_move(those, child, night)
    }
  }
}
