// A family's whole document: what's agreed, and beside it the proposals that aren't.
import json { Json }
import ./agreement { Agreement, Moves, Swap, moved_to }
import ./days { Night }
import ./pattern { Home }

pub data Proposal { key id: Int, title: Text = "", moves: Moves = Map() }

// Children, holidays, proposals and swaps all take their ids from `next_id`.
pub data Plan {
  agreement: Agreement,
  proposals: List<Proposal> = [],
  next_id: Int,
  is_example: Bool = false,
}

pub Plan is Json

pub fn Plan.new_id(edit self) -> Int {
  @next_id += 1
  @next_id - 1
}

// Sets the nights of the proposal that has this id, or else starts a new one. Returns its id.
pub fn Plan.propose(edit self, id: Int?, moves: Moves) -> Int {
  claim identical(@agreement, old @agreement)

  if @proposals.find_where(it => it.id == id) is some(at) {
    @proposals[at].moves = moves
    return @proposals[at].id
  }

  new_id = @new_id()
  @proposals.push(Proposal { id: new_id, moves })
  new_id
}

pub fn Plan.rename(edit self, id: Int, title: Str) {
  claim identical(@agreement, old @agreement)

  if @proposals.find_where(it => it.id == id) is some(at) { @proposals[at].title = title }
}

pub fn Plan.discard(edit self, id: Int) {
  claim identical(@agreement, old @agreement)

  @proposals.retain(it => it.id != id)
}

pub fn Plan.agree(edit self, id: Int, today: Night) {
  spec was = old @agreement
  spec found = (old @proposals).find_where(it => it.id == id)
  claim identical(@agreement, Agreement { ..was, swaps: @agreement.swaps })
  claim if found is none { identical(self, old self) }

  // Each night that was proposed goes where it was proposed to, and no other night moves.
  claim if found is some(at) {
    every child in was.children {
      every night: Night {
        @agreement.place(child, night).home
          == (moved_to((old @proposals)[at].moves, child.id, night)
            else was.place(child, night).home)
      }
    }
  }

  index = @proposals.find_where(it => it.id == id) else return
  proposal = @proposals.remove(index)
  @agreement.add_swap(Swap { id, title: proposal.title, moves: proposal.moves, agreed_on: today })
}

// Turns an agreed swap back into a proposal.
pub fn Plan.reopen(edit self, id: Int) {
  at = @agreement.swaps.find_where(it => it.id == id) else return
  swap = @agreement.swaps.remove(at)
  @proposals.push(Proposal { id, title: swap.title, moves: swap.moves })
}
