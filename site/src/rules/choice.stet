// Whom a form or a drag is for. Undo or another tab can change the children while it's open, and a
// calendar that replaces this one gives the same ids to other children. So a choice keeps the child
// as they were when they were chosen, and whatever saves for them asks `has_gone` first.
import ./agreement { Child }

// A hand-edited link can have a holiday for an `unknown` child, who isn't in its calendar.
pub type Choice = all | one(Child) | unknown(id: Int)

// All the children, unless there's `only` one.
pub fn Choice.of(only: Int?, children: [Child]) -> Choice {
  claim result.only() == only

  id = only else return :all
  child = children.first_where(it => it.id == id) else return :unknown(id)
  :one(child)
}

// The one child's id, which means nothing once they've gone.
pub table Choice.only(self) -> Int? {
  :all         => none
  :one(child)  => child.id
  :unknown(id) => id
}

pub fn Choice.name(self) -> Text? {
  if self is :one(child) { child.name } else { none }
}

// A child who has been renamed has gone too, since that can't be told from another taking their
// place.
pub fn Choice.has_gone(self, children: [Child]) -> Bool {
  match self {
    :all => false
    :one(child) => not children.any(it => are_same_child(it, child))
    :unknown(_) => true
  }
}

pub fn are_same_child(this: Child, that: Child) -> Bool {
  this.id == that.id and this.name_key() == that.name_key()
}
