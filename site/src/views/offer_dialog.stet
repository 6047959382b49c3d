// The question before a link or a file replaces the calendar.
import widgets/dialog
import ../rules/days
import ../rules/differences { Comparison }
import ../rules/setup
import ../state/sharing { Offer }
import ../state/today
import ../words/comparison { count_row, difference_row }
import ./replacing { ReplacementWarning }
import ./rows { Rows }

// This isn't a `dialog.confirm`, which can take the arrival of the link itself for Back, and
// decline.
pub view OfferDialog() {
  if sharing.offered is some(offer) {
    <dialog.AlertDialog
      class="offer"
      aria-label="Replace your calendar?"
      on.close={sharing.decline_offer()}
    >
      <h2>"Replace your calendar with this one?"</h2>
      <Changes offer={offer}/>
      <ReplacementWarning/>
      <footer>
        <button autofocus on.click={sharing.decline_offer()}>"Keep mine"</button>
        <button class="danger" on.click={sharing.accept_offer()}>"Replace mine"</button>
      </footer>
    </dialog.AlertDialog>
  }
}

view Changes(offer: Offer) {
  live compared = Comparison(offer.mine.agreement, offer.theirs.agreement)
  live rows = @compared.differences.map(it => difference_row(@compared, it, today.night))
  live counts = @compared.recounts(days.year_of(today.night)).map(it => count_row(@compared, it))

  <div class="changes" role="region" aria-label="What would change" tabindex="0">
    if setup.names_problem(offer.mine.agreement) is some(reason) {
      <p class="alert warning">
        "Your calendar matches no other until you change a name. {reason}"
      </p>
    }
    <section class="differences">
      <h3 class="caption">{@rows.size.with_noun("difference", "differences")}</h3>
      <Rows rows={@rows} before="Mine" after="Theirs"/>
    </section>
    if not @counts.is_empty() {
      <section class="counts">
        <h3 class="caption">"Overnights that would change"</h3>
        <Rows rows={@counts} before="Now" after="After replacing"/>
      </section>
    }
  </div>
}
