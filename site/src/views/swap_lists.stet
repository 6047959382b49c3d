// The proposals that aren't open, and the swaps that have been agreed.
import widgets/dialog
import widgets/toasts
import ../rules/agreement { Agreement }
import ../rules/reopening
import ../rules/review
import ../state/proposing
import ../state/saved
import ../words/dates
import ../words/phrases { swap_dates, swap_name }
import ../words/summary

pub view SwapLists() {
  live waiting = saved.family.proposals.filter(it => it.id != proposing.open?.id)

  if proposing.open is not none {
    <button class="ghost small" on.click={proposing.set_aside()}>
      "Set aside and start another"
    </button>
  }
  if not @waiting.is_empty() {
    <section class="waiting paper">
      <h2 class="caption">"Proposals set aside"</h2>
      <ul class="list">
        for proposal in @waiting {
          name = swap_name(proposal.title, proposal.moves)
          <li>
            <div>{name}</div>
            <button class="small" aria-label="Open {name}" on.click={proposing.show(proposal.id)}>
              "Open"
            </button>
          </li>
        }
      </ul>
    </section>
  }
  if not saved.agreement.swaps.is_empty() {
    <section class="agreed paper">
      <h2 class="caption">"Agreed swaps"</h2>
      <ul class="list">
        for swap in saved.agreement.swaps.reversed() {
          name = swap_name(swap.title, swap.moves)
          <li>
            <div>
              {name}
              if not swap.title.is_empty() { <small>{swap_dates(swap.moves)}</small> }
              <small>"Marked as agreed on {dates.full(swap.agreed_on)}"</small>
            </div>
            <button
              class="small"
              aria-label="Reopen {name}"
              data-tip="Turn it back into a proposal"
              on.click={ask_to_reopen(swap.id)}
            >
              "Reopen"
            </button>
          </li>
        }
      </ul>
    </section>
  }
}

action ask_to_reopen(id: Int) {
  skip if running

  seen = copy saved.family
  at = seen.agreement.swaps.find_where(it => it.id == id) else return
  swap = seen.agreement.swaps[at]
  question = "Reopen “{swap_name(swap.title, swap.moves)}”?"
  detail = "It would be a proposal again. {what_reopening_moves(seen.agreement, at)}"
  if not await dialog.confirm(
    question,
    detail: detail,
    accept: "Yes, reopen it",
    decline: "Keep it agreed",
  ) {
    return
  }

  if not saved.reopen(seen, id) {
    return toasts.show(
      "The calendar changed in another tab, so nothing was reopened.",
      kind: :warning,
    )
  }

  proposing.show(id)
}

fn what_reopening_moves(agreed: Agreement, at: Int) -> Text {
  reviewed = review.of(agreed, reopening.moves_back(agreed, at)) else return "No nights would move."
  lines = summary.lines(:nights, agreed.parents, reviewed).map(line => "\n• {line}")
  "These nights would move:{lines.join("")}"
}
