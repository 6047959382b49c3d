// A plan as text, for a link, a file or the browser's storage. Any of those may come back damaged.
import codec
import json
import ./ids { moves_alike, moves_by_name }
import ./plan { Plan, Proposal }

pub fn to_text(family: Plan) -> Text { json.encode(family) }

pub fn from_text(text: Str) -> Plan? {
  claim if result is some(family) { family.is_readable() }

  family = try json.try_decode<Plan>(text)
  if is_sound(family) { family } else { none }
}

pub fn to_link_code(family: Plan) -> Text { codec.base64_url(to_text(family)) }

pub fn from_link_code(code: Str) -> Plan? {
  bytes = try codec.from_base64_exact(code, codec.base64_url_safe)
  from_text(try bytes.utf8())
}

fn is_sound(family: Plan) -> Bool {
  claim result == family.is_readable()

  agreed = family.agreement
  ids = agreed.children.map(it => it.id)
    + agreed.holidays.map(it => it.id)
    + agreed.swaps.map(it => it.id)
    + family.proposals.map(it => it.id)

  prove every id: Int { family.uses_of(id) == ids.count(it => it == id) }
  not agreed.children.is_empty()
    and Set.of(ids).size == ids.size
    and ids.all(id => 0 < id < family.next_id)
    and u32.of(family.next_id) is not none
}

// Adds the other plan's proposals, apart from those that are here already. Returns how many.
pub fn take_proposals(edit ours: Plan, theirs: Plan) -> Int {
  spec was = old ours
  claim identical(ours.agreement, was.agreement)
  claim ours.proposals.size == was.proposals.size + result
  claim identical(ours.proposals[..was.proposals.size], was.proposals[..])

  // All of theirs are here now, and nothing else is new.
  claim every sent in theirs.proposals {
    any it in ours.proposals {
      it.moves == moves_by_name(was.agreement, theirs.agreement, sent.moves)
    }
  }

  claim every i in was.proposals.size..ours.proposals.size {
    any sent in theirs.proposals {
      identical(moves_by_name(was.agreement, theirs.agreement, sent.moves), ours.proposals[i].moves)
        and sent.title == ours.proposals[i].title
    }
  }

  // Each of theirs moves the same named children here, on the same nights.
  claim if was.agreement.tells_children_apart() and theirs.agreement.tells_children_apart() {
    every sent in theirs.proposals {
      any it in ours.proposals {
        moves_alike(was.agreement, it.moves, theirs.agreement, sent.moves)
      }
    }
  }

  var added = 0
  for at, proposal in theirs.proposals {
    invariant if was.agreement.tells_children_apart() and theirs.agreement.tells_children_apart() {
      every sent in theirs.proposals[..at] {
        any it in ours.proposals {
          moves_alike(was.agreement, it.moves, theirs.agreement, sent.moves)
        }
      }
    }

    moves = moves_by_name(ours.agreement, theirs.agreement, proposal.moves)
    prove if was.agreement.tells_children_apart() and theirs.agreement.tells_children_apart() {
      every it in ours.proposals {
        if it.moves == moves {
          moves_alike(was.agreement, it.moves, theirs.agreement, proposal.moves)
        }
      }
    }

    if ours.proposals.any(it => it.moves == moves) { continue }
    id = ours.new_id()
    ours.proposals.push(Proposal { ..proposal, id, moves })
    added += 1
  }

  added
}
