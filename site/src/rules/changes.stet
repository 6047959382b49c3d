// What agreeing to some moves would change, said from the agreement itself, and what it means for a
// summary to list just that. Only proofs use this file.
import ./agreement { Agreement, Child, Moves }
import ./days { Span }
import ./impact { Block, has_night, takes_to }
import ./pattern { Home }
import ./tally { lie_within, sleeps_at }
import ./timeline { Timeline }

pub spec fn would_move(
  agreement: Agreement,
  moves: Moves,
  child: Child,
  night: Int,
  to: Home,
) -> Bool {
  sleeps_at(agreement, Moves(), child, to.other(), night)
    and sleeps_at(agreement, moves, child, to, night)
}

pub spec fn changes_nothing(agreement: Agreement, moves: Moves) -> Bool {
  every child in agreement.children {
    every night: Int {
      every to: Home { not would_move(agreement, moves, child, night, to) }
    }
  }
}

pub spec fn lists_the_nights(blocks: [Block], agreement: Agreement, moves: Moves) -> Bool {
  every name: Text {
    every night: Int {
      every to: Home {
        has_night(blocks, name, night, to) == any child in agreement.children {
          child.name == name and would_move(agreement, moves, child, night, to)
        }
      }
    }
  }
}

proof fn timelines_show_the_moves(
  timelines: [Timeline],
  agreement: Agreement,
  moves: Moves,
  period: Span,
) {
  require timeline.are_of(timelines, agreement, period) and lie_within(moves, period)
  claim every i, child in agreement.children {
    every night: Int {
      every to: Home {
        takes_to(moves, timelines[i], night, to) == would_move(agreement, moves, child, night, to)
      }
    }
  }
}

pub proof fn blocks_list_the_nights(
  blocks: [Block],
  timelines: [Timeline],
  agreement: Agreement,
  moves: Moves,
  period: Span,
) {
  require timeline.are_of(timelines, agreement, period) and lie_within(moves, period)
  require impact.has_the_nights(blocks, timelines, moves)
  claim lists_the_nights(blocks, agreement, moves)
  claim blocks.is_empty() == changes_nothing(agreement, moves)

  timelines_show_the_moves(timelines, agreement, moves, period)
  prove lists_the_nights(blocks, agreement, moves)
  if blocks.first() is some(block) {
    prove has_night(blocks, block.children[0], block.span.first, block.to)
  } else {
    prove every child in agreement.children {
      every night: Int {
        every to: Home { not has_night(blocks, child.name, night, to) }
      }
    }
  }
}
