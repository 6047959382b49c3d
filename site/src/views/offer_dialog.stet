// The question before a link or a file replaces the calendar.
import widgets/dialog
import ../state/sharing
import ./replacing { ReplacementWarning }

// This isn't a `dialog.confirm`, which can take the arrival of the link itself for Back, and
// decline.
pub view OfferDialog() {
  if sharing.offered is not none {
    <dialog.AlertDialog aria-label="Replace your calendar?" on.close={sharing.decline_offer()}>
      <h2>"Replace your calendar with this one?"</h2>
      <p>"Its names, patterns, holidays or agreed swaps aren't the same as yours."</p>
      <ReplacementWarning/>
      <footer>
        <button on.click={sharing.decline_offer()}>"Keep mine"</button>
        <button class="danger" on.click={sharing.accept_offer()}>"Replace mine"</button>
      </footer>
    </dialog.AlertDialog>
  }
}
