// The proposals that aren't open, and the swaps that have been agreed.
import ../rules/agreement { Moves }
import ../rules/impact
import ../state/proposing
import ../state/saved
import ../words/dates

pub view SwapLists() {
  live waiting = saved.family.proposals.filter(it => it.id != proposing.open?.id)

  if proposing.open is not none {
    <button class="ghost small" on.click={proposing.set_aside()}>
      "Set aside and start another"
    </button>
  }
  if not @waiting.is_empty() {
    <section class="waiting paper">
      <h2 class="caption">"Proposals set aside"</h2>
      <ul class="list">
        for proposal in @waiting {
          name = name_of(proposal.title, proposal.moves)
          <li>
            <div>{name}</div>
            <button class="small" aria-label="Open {name}" on.click={proposing.show(proposal.id)}>
              "Open"
            </button>
          </li>
        }
      </ul>
    </section>
  }
  if not saved.agreement.swaps.is_empty() {
    <section class="agreed paper">
      <h2 class="caption">"Agreed swaps"</h2>
      <ul class="list">
        for swap in saved.agreement.swaps.reversed() {
          name = name_of(swap.title, swap.moves)
          <li>
            <div>
              {name}
              if not swap.title.is_empty() { <small>{dates_of(swap.moves)}</small> }
              <small>"Marked as agreed on {dates.full(swap.agreed_on)}"</small>
            </div>
            <button
              class="small"
              aria-label="Reopen {name}"
              data-tip="Turn it back into a proposal"
              on.click={proposing.reopen(swap.id)}
            >
              "Reopen"
            </button>
          </li>
        }
      </ul>
    </section>
  }
}

fn name_of(title: Str, moves: Moves) -> Text {
  if title.is_empty() { dates_of(moves) } else { title }
}

fn dates_of(moves: Moves) -> Text {
  impact.extent(moves).map(span => dates.full_span(span)) else "Untitled"
}
