// The open proposal, what it would change, and the buttons that settle it.
import icons { Icon }
import widgets/dialog
import widgets/toasts
import ../rules/plan { Proposal }
import ../rules/review { Review }
import ../state/proposing
import ../state/saved
import ../words/summary { Topic }
import ./make_up_nights { MakeUpNights }
import ./summary_dialog { SummaryDialog }

// These come above the make-up nights, and the rest below.
const main_topics: List<Topic> = [
  :nights, :holidays, :added_handovers, :removed_handovers, :overnights,
]

pub view ProposalPanel() {
  <section id="proposal" class="proposal paper" aria-label="Proposal" tabindex="-1">
    if proposing.open is some(proposal) {
      <OpenProposal key={proposal.id} proposal={proposal}/>
    } else {
      <h2>"Try a swap"</h2>
      <p class="muted">
        "Drag across some nights, or choose a day. You'll see the handovers that it creates, and nights that would make up for it."
      </p>
      <p class="muted">"Nothing changes until you mark it as agreed."</p>
    }
  </section>
}

// On a narrow screen, the panel is a long way below the calendar.
pub view JumpToProposal() {
  if proposing.open is not none {
    <button class="jump primary screen-only" on.click={Window.scroll_to("proposal")}>
      "See the proposal"
      <Icon name={icons.arrow_down}/>
    </button>
  }
}

view OpenProposal(proposal: Proposal) {
  var shows_summary = false

  <header class="row">
    <h2>"Proposal"</h2>
    <span class="badge primary">"Not agreed yet"</span>
    <button
      class="ghost icon small end"
      aria-label="Discard proposal"
      data-tip="Discard"
      on.click={discard()}
    >
      <Icon name={icons.trash_2}/>
    </button>
  </header>
  <input
    aria-label="What it's for"
    placeholder="What's it for? (optional)"
    maxlength="80"
    value={proposal.title}
    on.change={proposing.rename(proposal.id, value)}
  />
  if proposing.reviewed is some(review) {
    for topic in main_topics { <Lines topic={topic} review={review}/> }
    <MakeUpNights/>
    for topic in Topic.all {
      if not main_topics.has(topic) { <Lines topic={topic} review={review}/> }
    }
    <footer class="row">
      <button on.click={@shows_summary = true}><Icon name={icons.printer}/>"Summary"</button>
      <button class="primary" on.click={ask_to_agree(proposal.id)}>"Mark as agreed"</button>
    </footer>
    if @shows_summary {
      <SummaryDialog title={proposal.title} review={review} on.close={@shows_summary = false}/>
    }
  } else {
    <p class="muted">"These nights are already as proposed, so there's nothing left to agree."</p>
  }
}

view Lines(topic: Topic, review: Review) {
  live lines = summary.lines(topic, saved.parents, review)

  if not @lines.is_empty() {
    <div class="topic {topic.name}">
      <h3 class="caption">{topic.heading}</h3>
      <ul>
        for i, line in @lines key i {
          (lead, rest) = line.cut_text(": ")
          <li>
            if rest is some(detail) { <b>"{lead}: "</b> {detail} } else { {line} }
          </li>
        }
      </ul>
    </div>
  }
}

fn discard() {
  proposing.discard()
  toasts.show("The proposal is discarded. Undo brings it back.")
}

action ask_to_agree(id: Int) {
  skip if running

  seen = copy saved.family
  question = "Have {saved.parents.a} and {saved.parents.b} both agreed?"
  detail = "The calendar and the overnight counts will change to match."
  if not await dialog.confirm(
    question,
    detail: detail,
    accept: "Yes, it's agreed",
    decline: "Not yet",
  ) {
    return
  }

  if not saved.agree(seen, id) {
    toasts.show(
      "The calendar changed in another tab. Please check the proposal again.",
      kind: :warning,
    )
    return
  }

  toasts.show("The swap is agreed, and is now part of the calendar.", kind: :success)
}
