// An id means something only in the plan that gave it out. These carry things over to other ids.
import ./agreement { Agreement, Child, Moves, Swap }
import ./days { Night }
import ./holiday { Holiday }
import ./pattern { Home }
import ./plan { Plan, Proposal }

// Each old id, with the new one that takes its place.
type NewIds = Map<Int, Int>

// No child has this id. A hand-edited link can have a holiday for a child who isn't in it.
const nobody = 0

// Each of their children gets the id of ours who has that name, or else one that no plan gives out.
fn by_name(ours: Agreement, theirs: Agreement) -> NewIds {
  claim every was, _ in result {
    any child in theirs.children { child.id == was }
  }

  claim if ours.tells_children_apart() and theirs.tells_children_apart() {
    every child in theirs.children { goes_by_name(result, ours, child) }
  }

  var ids = NewIds()
  for at, child in theirs.children {
    invariant if ours.tells_children_apart() and theirs.tells_children_apart() {
      every done in theirs.children[..at] { goes_by_name(ids, ours, done) }
    }

    key = child.name_key()
    ids[child.id] = ours.children.first_where(it => it.name_key() == key)?.id else -child.id
  }

  ids
}

spec fn goes_by_name(ids: NewIds, ours: Agreement, child: Child) -> Bool {
  every it in ours.children {
    (ids.get(child.id) == it.id) == (it.name_key() == child.name_key())
  }
}

// Nights whose child has no new id are left out, or they could fall to someone else.
fn moves_with(ids: NewIds, moves: Moves) -> Moves {
  claim every key, _ in moves {
    if ids.get(key.0) is some(id) { result.has((id, key.1)) }
  }

  claim every key, home in result {
    any was, id in ids { id == key.0 and moves.get((was, key.1)) == home }
  }

  var carried = Moves()
  for key, home in moves {
    if ids.get(key.0) is some(id) { carried[(id, key.1)] = home }
  }

  carried
}

// Whether `taken` moves each of our children just as `sent` moves theirs of the same name.
pub spec fn moves_alike(ours: Agreement, taken: Moves, theirs: Agreement, sent: Moves) -> Bool {
  opaque

  every child in ours.children {
    every night: Night {
      every home: Home {
        (taken.get((child.id, night)) == home) == any namesake in theirs.children {
          namesake.name_key() == child.name_key() and sent.get((namesake.id, night)) == home
        }
      }
    }
  }
}

// Their nights, for our children of the same names.
pub fn moves_by_name(ours: Agreement, theirs: Agreement, sent: Moves) -> Moves {
  claim if ours.tells_children_apart() and theirs.tells_children_apart() {
    moves_alike(ours, result, theirs, sent)
  }

  moves_with(by_name(ours, theirs), sent)
}

// Holidays and swaps follow their children. What has no new id of its own gets `nobody`.
fn agreement_with(ids: NewIds, agreed: Agreement) -> Agreement {
  Agreement {
    parents: agreed.parents,
    children: agreed.children.map(it => Child { ..it, id: new_id(ids, it.id) }),
    holidays: agreed.holidays.map(it => Holiday {
      ..it,
      id: new_id(ids, it.id),
      only: it.only.map(id => new_id(ids, id)),
    }),
    swaps: agreed.swaps.map(it => Swap {
      ..it,
      id: new_id(ids, it.id),
      moves: moves_with(ids, it.moves),
      unchanged: moves_with(ids, it.unchanged),
    }),
  }
}

fn new_id(ids: NewIds, id: Int) -> Int { ids.get(id) else nobody }

// Two copies made ready to compare. Children who have the same name have the same id, and the ids
// of holidays and swaps, which are no part of the terms, are gone.
pub fn aligned(ours: Agreement, theirs: Agreement) -> (Agreement, Agreement) {
  unchanged = Map.of(ours.children, it => (it.id, it.id))
  (agreement_with(unchanged, ours), agreement_with(by_name(ours, theirs), theirs))
}

// The same plan, with ids that count from 1.
pub fn renumbered(family: Plan) -> Plan {
  var ids = NewIds()
  for at, id in family.used_ids().sorted() { ids[id] = at + 1 }

  Plan {
    ..family,
    agreement: agreement_with(ids, family.agreement),
    proposals: family.proposals.map(it => Proposal {
      ..it,
      id: new_id(ids, it.id),
      moves: moves_with(ids, it.moves),
    }),
    next_id: ids.size + 1,
  }
}
