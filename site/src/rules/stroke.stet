// What a drag across the calendar asks for.
import ./agreement { Agreement, Moves }
import ./days { Span }
import ./pattern { Home }
import ./plan { Plan }

pub data Stroke { children: List<Int>, span: Span, to: Home }

// A night that's dragged back to its agreed home leaves the proposal.
pub fn Stroke.apply(self, agreement: Agreement, moves: Moves) -> Moves {
  var painted = moves
  for child in agreement.children.filter(child => @children.has(child.id)) {
    for day in @span.nights() {
      night = days.Night(day)
      if agreement.place(child, night).home == @to {
        _ = painted.swap_remove((child.id, night))
      } else {
        painted[(child.id, night)] = @to
      }
    }
  }

  painted
}

// Adds the stroke to a proposal, or else to a new one, and returns its id.
pub fn Stroke.propose(self, edit family: Plan, id: Int?) -> Int {
  claim identical(family.agreement, (old family).agreement)

  earlier = family.proposals.first_where(it => it.id == id)?.moves else Moves()
  moves = @apply(family.agreement, earlier)
  changed = family.propose(id, moves)
  if moves.is_empty() { family.discard(changed) }
  changed
}
