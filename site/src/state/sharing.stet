// With no server, a calendar reaches the other parent inside a link or a file.
import browser
import router
import widgets/toasts
import ../rules/exchange
import ../rules/handover
import ../rules/matching { have_same_terms }
import ../rules/plan { Plan }
import ../rules/setup
import ../words/calendar_file
import ./proposing
import ./saved
import ./showing
import ./today

// What follows the # in an address is never sent to the site that hosts the page.
const link_prefix = "plan="

// A plan that has arrived, and the one that was here then.
pub data Offer { theirs: Plan, mine: Plan }

// This is waiting for a yes.
pub var offered: Offer? = none

pub action copy_link() {
  skip if running

  link =
    "{window.origin}{window.location.pathname}#{link_prefix}{exchange.to_link_code(saved.family)}"
  if await Clipboard.write(link) {
    toasts.show("The link is copied.", kind: :success)
  } else {
    toasts.show("This browser wouldn't copy it. Save a file instead.", kind: :error)
  }
}

pub fn save_file() {
  Files.download(File([exchange.to_text(saved.family)], "two-homes.json"))
}

pub fn save_handovers() {
  handovers = handover.during(showing.timelines, showing.period)
  text = calendar_file.write(saved.parents, handovers, today.night)
  Files.download(Files.from_bytes("handovers-{showing.year}.ics", "text/calendar", text))
}

pub action open_file(file: File) {
  queue if running

  text = await Files.read_text(file)
  receive(exchange.from_file(text else ""), "That file isn't a Two Homes calendar.")
}

task open_link {
  restart on router.fragment()

  fragment = router.fragment()
  code = fragment.strip_prefix(link_prefix) else return
  receive(exchange.from_link_code(code), "That link is damaged, or was cut short.")
  router.replace("#")
}

// What has been agreed here is never replaced without asking.
fn receive(found: Plan?, problem: Text) {
  theirs = found else return toasts.show(problem, kind: :error)
  if setup.names_problem(theirs.agreement) is some(reason) {
    return toasts.show("The shared calendar wasn't opened. {reason}", kind: :error)
  }

  saved.catch_up()
  if have_same_terms(theirs.agreement, saved.agreement) { return take_proposals(theirs) }
  @offered = Offer { theirs, mine: saved.family }
  if saved.is_empty { accept_offer() }
}

fn take_proposals(theirs: Plan) {
  added = saved.change_proposals(ours => exchange.take_proposals(edit ours, theirs))
  news = added.with_noun("new proposal", "new proposals")
  toasts.show("Its agreed calendar matches yours, and it has {news}.")
  if added > 0 { proposing.start_over() }
}

pub fn accept_offer() {
  offer = @offered.take() else return
  if not saved.replace_with(offer.theirs, offer.mine) {
    return toasts.show(
      "The calendar changed in another tab, so nothing was replaced. Please open the link or file again.",
      kind: :warning,
    )
  }

  proposing.start_over()
  toasts.show("The shared calendar is open.", kind: :success)
}

pub fn decline_offer() { @offered = none }
