// What a drag across the calendar asks for.
import ./agreement { Agreement, Child, Moves }
import ./days { Night, Span }
import ./pattern { Home }
import ./plan { Plan }

// A stroke with no `to` takes its nights out of the proposal.
pub data Stroke { children: List<Int>, span: Span, to: Home? }

// A drag sends all its nights to the home that its first night isn't in. It takes them back instead
// if it begins on a proposed change, or crosses one and has every night at one home already.
// It's for all the children, unless there's `only` one.
pub fn Stroke.of_drag(
  agreement: Agreement,
  moves: Moves,
  only: Int?,
  from: Night,
  until: Night,
) -> Stroke {
  children = agreement.children.filter(it => only is none or it.id == only)
  span = days.between(from, until)
  crossed = children.flat_map(child => span.nights().map(it => Homes(agreement, moves, child, it)))
  start = Homes(agreement, moves, children[0], from)
  is_taking_back = start.is_change()
    or (crossed.any(it => it.is_change()) and crossed.all(it => it.proposed == start.proposed))
  to: Home? = if is_taking_back { none } else { start.agreed.other() }
  Stroke { children: children.map(it => it.id), span, to }
}

// Where a child sleeps on a night, and where they would with the proposal.
data Homes { agreed: Home, proposed: Home }

fn Homes.new(agreement: Agreement, moves: Moves, child: Child, night: Night) -> Homes {
  agreed = agreement.place(child, night).home
  Homes { agreed, proposed: moves.get((child.id, night)) else agreed }
}

fn Homes.is_change(self) -> Bool { @proposed != @agreed }

spec fn crosses(stroke: Stroke, among: [Child], id: Int, night: Int) -> Bool {
  stroke.span.has(night) and stroke.children.has(id) and among.any(it => it.id == id)
}

// Whether the stroke has set just the nights that it crosses, for just its own children. Taking
// some back may also let go of others that would have changed nothing.
spec fn is_painted(stroke: Stroke, agreement: Agreement, was: Moves, now: Moves) -> Bool {
  every id: Int {
    every night: Night {
      if crosses(stroke, agreement.children, id, night) {
        now.get((id, night)) == stroke.to
      } else {
        now.get((id, night)) == was.get((id, night))
          or (stroke.to is none
            and not now.has((id, night))
            and was.get((id, night)) is some(home)
            and not agreement.is_change(id, night, home))
      }
    }
  }
}

// The proposal holds even the nights that are at that home already, since they're part of the stay
// that's asked for, and so aren't free to be make-up nights.
pub fn Stroke.apply(self, agreement: Agreement, moves: Moves) -> Moves {
  claim is_painted(self, agreement, moves, result)

  var painted = moves
  for at, child in agreement.children {
    invariant every id: Int {
      every night: Night {
        painted.get((id, night))
          == if crosses(self, agreement.children[..at], id, night) {
            @to
          } else {
            moves.get((id, night))
          }
      }
    }

    if @children.has(child.id) { @paint(child.id, edit painted) }
  }

  if @to is none { drop_idle_stays(agreement, edit painted) }
  painted
}

// Whether the stroke has set one child's nights before `end`, and no others.
spec fn is_painted_until(end: Int, stroke: Stroke, child: Int, was: Moves, now: Moves) -> Bool {
  every id: Int {
    every night: Night {
      if id == child and stroke.span.first <= night < end {
        now.get((id, night)) == stroke.to
      } else {
        now.get((id, night)) == was.get((id, night))
      }
    }
  }
}

fn Stroke.paint(self, child: Int, edit moves: Moves) {
  claim is_painted_until(@span.last + 1, self, child, old moves, moves)

  for day in @span.first..@span.last + 1 {
    invariant is_painted_until(day, self, child, old moves, moves)

    key = (child, Night(day))
    if @to is some(home) { moves[key] = home } else { _ = moves.swap_remove(key) }
  }
}

// The calendar marks only changes, so a run of nights with none left would linger unseen.
fn drop_idle_stays(agreement: Agreement, edit moves: Moves) {
  claim every key, home in moves { (old moves).get(key) == home }
  claim every key, home in old moves {
    moves.has(key) or not agreement.is_change(key.0, key.1, home)
  }

  var changes = copy moves
  changes.retain((key, home) => agreement.is_change(key.0, key.1, home))
  nights = Set.of(moves.keys().map(key => Int(key.1))).keys().sorted()
  idle = days.runs_of(nights).filter(run => not changes.any((key, _) => run.has(key.1)))
  moves.retain((key, _) => not idle.any(run => run.has(key.1)))
}

// Adds the stroke to a proposal, or else to a new one, and returns its id.
pub fn Stroke.propose(self, edit family: Plan, id: Int?) -> Int {
  spec was = old family
  claim identical(family.agreement, was.agreement)
  claim identical(family.proposals_besides(result), was.proposals_besides(result))
  claim result == (was.proposal(id)?.id else was.next_id)
  claim if was.has_sound_ids() {
    is_painted(
      self,
      was.agreement,
      was.proposal(id)?.moves else Moves(),
      family.proposal(result)?.moves else Moves(),
    )
  }

  // A proposal goes when its last night is taken back.
  claim if was.has_sound_ids() and family.proposal(result) is some(it) { not it.moves.is_empty() }

  proof plan.next_id_is_new(family)
  earlier = family.proposals.first_where(it => it.id == id)?.moves else Moves()
  moves = @apply(family.agreement, earlier)
  changed = family.propose(id, moves)
  if moves.is_empty() { family.discard(changed) }
  changed
}
