// A plan as text, for a link, a file or the browser's storage. Any of those may come back damaged.
import codec
import json
import ./ids { moves_alike, moves_by_name, renumbered }
import ./plan { Plan, Proposal }

pub fn to_text(family: Plan) -> Text { json.encode(family) }

pub fn from_text(text: Str) -> Plan? {
  claim if result is some(family) { family.is_readable() }

  family = try json.try_decode<Plan>(text)
  if is_sound(family) { family } else { none }
}

// Whoever wrote a file may have used up its ids, so it gets new ones. A limit wouldn't do, since a
// plan that was just within it would pass it at the next change.
pub fn from_file(text: Str) -> Plan? {
  claim if result is some(family) { family.is_readable() }

  family = renumbered(try from_text(text))
  if is_sound(family) { family } else { none }
}

pub fn to_link_code(family: Plan) -> Text { codec.base64_url(to_text(family)) }

pub fn from_link_code(code: Str) -> Plan? {
  bytes = try codec.from_base64_exact(code, codec.base64_url_safe)
  from_file(try bytes.utf8())
}

fn is_sound(family: Plan) -> Bool {
  claim result == family.is_readable()

  used = family.used_ids()
  proof repeats_are_counted(used)
  not family.agreement.children.is_empty()
    and Set.of(used).size == used.size
    and used.all(id => 0 < id < family.next_id)
}

proof fn repeats_are_counted(ids: [Int]) {
  claim every later in 0..ids.size {
    every earlier in 0..later {
      ids[earlier] != ids[later] or ids.count(it => it == ids[later]) > 1
    }
  }
}

// Adds the other plan's proposals, apart from those that are here already. Returns how many.
pub fn take_proposals(edit ours: Plan, theirs: Plan) -> Int {
  spec was = old ours
  claim identical(ours.agreement, was.agreement)
  claim ours.proposals.size == was.proposals.size + result
  claim identical(ours.proposals[..was.proposals.size], was.proposals[..])

  // All of theirs are here now, and nothing else is new.
  claim every sent in theirs.proposals {
    any it in ours.proposals {
      it.moves == moves_by_name(was.agreement, theirs.agreement, sent.moves)
    }
  }

  claim every i in was.proposals.size..ours.proposals.size {
    any sent in theirs.proposals {
      identical(moves_by_name(was.agreement, theirs.agreement, sent.moves), ours.proposals[i].moves)
        and sent.title == ours.proposals[i].title
    }
  }

  // Each of theirs moves the same named children here, on the same nights.
  claim if was.agreement.tells_children_apart() and theirs.agreement.tells_children_apart() {
    every sent in theirs.proposals {
      any it in ours.proposals {
        moves_alike(was.agreement, it.moves, theirs.agreement, sent.moves)
      }
    }
  }

  var added = 0
  for at, proposal in theirs.proposals {
    invariant if was.agreement.tells_children_apart() and theirs.agreement.tells_children_apart() {
      every sent in theirs.proposals[..at] {
        any it in ours.proposals {
          moves_alike(was.agreement, it.moves, theirs.agreement, sent.moves)
        }
      }
    }

    moves = moves_by_name(ours.agreement, theirs.agreement, proposal.moves)
    prove if was.agreement.tells_children_apart() and theirs.agreement.tells_children_apart() {
      every it in ours.proposals {
        if it.moves == moves {
          moves_alike(was.agreement, it.moves, theirs.agreement, proposal.moves)
        }
      }
    }

    if ours.proposals.any(it => it.moves == moves) { continue }
    id = ours.new_id()
    ours.proposals.push(Proposal { ..proposal, id, moves })
    added += 1
  }

  added
}
