// A family's whole document: what's agreed, and beside it the proposals that aren't.
import json { Json }
import ./agreement { Agreement, Moves, Swap, takes_moves }
import ./days { Night }
import ./pattern
import ./reopening { undoes_swap }

pub data Proposal { key id: Int, title: Text = "", moves: Moves = Map() }

// Children, holidays, proposals and swaps all take their ids from `next_id`.
pub data Plan {
  agreement: Agreement,
  proposals: List<Proposal> = [],
  next_id: Int,
  is_example: Bool = false,
}

pub Plan is Json

pub fn Plan.new_id(edit self) -> Int {
  @next_id += 1
  @next_id - 1
}

pub spec fn Plan.proposal(self, id: Int?) -> Proposal? { @proposals.first_where(it => it.id == id) }

pub spec fn Plan.proposals_besides(self, id: Int) -> List<Proposal> {
  @proposals.filter(it => it.id != id)
}

pub spec fn Plan.uses_of(self, id: Int) -> Int {
  @agreement.children.count(it => it.id == id)
    + @agreement.holidays.count(it => it.id == id)
    + @agreement.swaps.count(it => it.id == id)
    + @proposals.count(it => it.id == id)
}

pub fn Plan.used_ids(self) -> List<Int> {
  claim every id: Int { @uses_of(id) == result.count(it => it == id) }

  @agreement.children.map(it => it.id)
    + @agreement.holidays.map(it => it.id)
    + @agreement.swaps.map(it => it.id)
    + @proposals.map(it => it.id)
}

// Whether no id is used twice, or is yet to be given out. A plan that broke this couldn't be read
// again, and one proposal could be taken for another.
pub spec fn Plan.has_sound_ids(self) -> Bool {
  @next_id > 0 and every id: Int {
    @uses_of(id) <= (if 0 < id < @next_id { 1 } else { 0 })
  }
}

// The page reads back just these plans, so every edit has to leave one.
pub spec fn Plan.is_readable(self) -> Bool {
  @has_sound_ids() and not @agreement.children.is_empty()
}

pub proof fn next_id_is_new(family: Plan) {
  claim if family.has_sound_ids() { family.proposal(family.next_id) is none }

  prove if family.has_sound_ids() { family.uses_of(family.next_id) <= 0 }
}

// Sets the nights of the proposal that has this id, or else starts a new one. Returns its id.
pub fn Plan.propose(edit self, id: Int?, moves: Moves) -> Int {
  claim identical(@agreement, old @agreement)
  claim identical(@proposals_besides(result), (old self).proposals_besides(result))
  claim if (old self).proposal(id) is some(was) {
    result == was.id and identical(@proposal(result), some(Proposal { ..was, moves }))
  } else {
    result == old @next_id
      and identical(@proposals[..], old @proposals[..] + [Proposal { id: result, moves }])
  }

  if @proposals.find_where(it => it.id == id) is some(at) {
    @proposals[at].moves = moves
    return @proposals[at].id
  }

  new_id = @new_id()
  @proposals.push(Proposal { id: new_id, moves })
  new_id
}

pub fn Plan.rename(edit self, id: Int, title: Str) {
  claim identical(@agreement, old @agreement)
  claim identical(@proposals_besides(id), (old self).proposals_besides(id))
  claim identical(@proposal(id)?.moves, (old self).proposal(id)?.moves)
  claim if @proposal(id) is some(renamed) { renamed.title == title }

  if @proposals.find_where(it => it.id == id) is some(at) { @proposals[at].title = title }
}

pub fn Plan.discard(edit self, id: Int) {
  claim identical(@agreement, old @agreement)
  claim identical(@proposals, (old self).proposals_besides(id))

  @proposals.retain(it => it.id != id)
}

pub fn Plan.agree(edit self, id: Int, today: Night) {
  spec was = old @agreement
  spec found = (old @proposals).find_where(it => it.id == id)
  claim identical(@agreement, Agreement { ..was, swaps: @agreement.swaps })
  claim if found is none { identical(self, old self) }
  claim identical(@proposals_besides(id), (old self).proposals_besides(id))
  claim if found is not none { @proposals.size == (old @proposals).size - 1 }

  // Each night that was proposed goes where it was proposed to, and no other night moves.
  claim if found is some(at) { takes_moves(was, @agreement, (old @proposals)[at].moves) }
  claim if found is some(at) {
    @agreement.swaps.size == was.swaps.size + 1
      and @agreement.swaps[was.swaps.size].holds((old @proposals)[at].moves)
  }

  index = @proposals.find_where(it => it.id == id) else return
  proposal = @proposals.remove(index)
  @agreement.add_swap(Swap { id, title: proposal.title, moves: proposal.moves, agreed_on: today })
}

// A yes covers only the plan that was seen, and not what another tab has made of it since.
pub fn Plan.agree_as_seen(edit self, seen: Plan, id: Int, today: Night) -> Bool {
  claim result == (old self == seen)
  claim if not result { identical(self, old self) }
  claim if (old self).has_sound_ids() { @has_sound_ids() }
  claim if (old self).is_readable() { @is_readable() }
  claim if result and (old self).proposal(id) is some(proposal) {
    takes_moves(old @agreement, @agreement, proposal.moves)
  }

  if self != seen { return false }
  @agree(id, today)
  true
}

pub fn Plan.replace_as_seen(edit self, seen: Plan, other: Plan) -> Bool {
  claim result == (old self == seen)
  claim identical(self, if result { other } else { old self })

  if self != seen { return false }
  self = other
  true
}

// Turns an agreed swap back into a proposal.
pub fn Plan.reopen(edit self, id: Int) {
  spec was = old @agreement
  spec found = was.swaps.find_where(it => it.id == id)
  claim if (old self).has_sound_ids() { @has_sound_ids() }
  claim if (old self).is_readable() { @is_readable() }
  claim identical(@agreement, Agreement { ..was, swaps: @agreement.swaps })
  claim if found is none { identical(self, old self) }
  claim if found is some(at) {
    undoes_swap(was, @agreement, at)
      and identical(@agreement.swaps[..], was.swaps[..at] + was.swaps[at + 1..])
      and identical(
        @proposals[..],
        old @proposals[..]
          + [Proposal { id, title: was.swaps[at].title, moves: was.swaps[at].proposed() }],
      )
  }

  index = @agreement.swaps.find_where(it => it.id == id) else return
  swap = reopening.remove_swap(edit @agreement, index)
  @proposals.push(Proposal { id, title: swap.title, moves: swap.proposed() })
}

pub fn Plan.reopen_as_seen(edit self, seen: Plan, id: Int) -> Bool {
  claim result == (old self == seen)
  claim if not result { identical(self, old self) }
  claim if (old self).is_readable() { @is_readable() }

  if self != seen { return false }
  @reopen(id)
  true
}
