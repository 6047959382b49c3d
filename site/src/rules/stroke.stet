// What a drag across the calendar asks for.
import ./agreement { Agreement, Child, Moves }
import ./days { Night, Span }
import ./pattern { Home }
import ./plan { Plan }

// A stroke with no `to` takes its nights out of the proposal.
pub data Stroke { children: List<Int>, span: Span, to: Home? }

// A drag sends all its nights to the home that its first night isn't in. It takes them back instead
// if it begins on a proposed change, or crosses one and has every night at one home already.
// It's for all the children, unless there's `only` one.
pub fn Stroke.of_drag(
  agreement: Agreement,
  moves: Moves,
  only: Int?,
  from: Night,
  until: Night,
) -> Stroke {
  children = agreement.children.filter(it => only is none or it.id == only)
  span = days.between(from, until)
  crossed = children.flat_map(child => span.nights().map(it => Homes(agreement, moves, child, it)))
  start = Homes(agreement, moves, children[0], from)
  is_taking_back = start.is_change()
    or (crossed.any(it => it.is_change()) and crossed.all(it => it.proposed == start.proposed))
  to: Home? = if is_taking_back { none } else { start.agreed.other() }
  Stroke { children: children.map(it => it.id), span, to }
}

// Where a child sleeps on a night, and where they would with the proposal.
data Homes { agreed: Home, proposed: Home }

fn Homes.new(agreement: Agreement, moves: Moves, child: Child, night: Night) -> Homes {
  agreed = agreement.place(child, night).home
  Homes { agreed, proposed: moves.get((child.id, night)) else agreed }
}

fn Homes.is_change(self) -> Bool { @proposed != @agreed }

// What a proposal should hold for a night that the stroke has crossed.
spec fn wanted(stroke: Stroke, agreement: Agreement, child: Child, night: Night) -> Home? {
  if agreement.place(child, night).home == stroke.to { none } else { stroke.to }
}

// Whether the stroke has changed just the nights that it crosses, for just its own children.
spec fn is_painted(
  stroke: Stroke,
  agreement: Agreement,
  among: [Child],
  was: Moves,
  now: Moves,
) -> Bool {
  every id: Int {
    every night: Night {
      if stroke.span.has(night) and stroke.children.has(id) and among.any(it => it.id == id) {
        any child in among {
          child.id == id and now.get((id, night)) == wanted(stroke, agreement, child, night)
        }
      } else {
        now.get((id, night)) == was.get((id, night))
      }
    }
  }
}

// A night that's taken back, or sent to its agreed home, leaves the proposal.
pub fn Stroke.apply(self, agreement: Agreement, moves: Moves) -> Moves {
  claim is_painted(self, agreement, agreement.children, moves, result)

  var painted = moves
  for at, child in agreement.children {
    invariant is_painted(self, agreement, agreement.children[..at], moves, painted)

    if @children.has(child.id) { @paint(agreement, child, edit painted) }
  }

  painted
}

// The same for one child, and for the stroke's nights before `end`.
spec fn is_painted_until(
  end: Int,
  stroke: Stroke,
  agreement: Agreement,
  child: Child,
  was: Moves,
  now: Moves,
) -> Bool {
  every id: Int {
    every night: Night {
      if id == child.id and stroke.span.first <= night < end {
        now.get((id, night)) == wanted(stroke, agreement, child, night)
      } else {
        now.get((id, night)) == was.get((id, night))
      }
    }
  }
}

fn Stroke.paint(self, agreement: Agreement, child: Child, edit moves: Moves) {
  claim is_painted_until(@span.last + 1, self, agreement, child, old moves, moves)

  for day in @span.first..@span.last + 1 {
    invariant is_painted_until(day, self, agreement, child, old moves, moves)

    night = Night(day)
    if @to is some(home) and home != agreement.place(child, night).home {
      moves[(child.id, night)] = home
    } else {
      _ = moves.swap_remove((child.id, night))
    }
  }
}

// Adds the stroke to a proposal, or else to a new one, and returns its id.
pub fn Stroke.propose(self, edit family: Plan, id: Int?) -> Int {
  spec was = old family
  claim identical(family.agreement, was.agreement)
  claim identical(family.proposals_besides(result), was.proposals_besides(result))
  claim result == (was.proposal(id)?.id else was.next_id)
  claim if was.has_sound_ids() {
    is_painted(
      self,
      was.agreement,
      was.agreement.children,
      was.proposal(id)?.moves else Moves(),
      family.proposal(result)?.moves else Moves(),
    )
  }

  // A proposal goes when its last night is taken back.
  claim if was.has_sound_ids() and family.proposal(result) is some(it) { not it.moves.is_empty() }

  proof plan.next_id_is_new(family)
  earlier = family.proposals.first_where(it => it.id == id)?.moves else Moves()
  moves = @apply(family.agreement, earlier)
  changed = family.propose(id, moves)
  if moves.is_empty() { family.discard(changed) }
  changed
}
