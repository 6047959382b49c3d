// The proposal as a sheet to print or send. An open dialog is printed in place of the page.
import icons { Icon }
import widgets/dialog
import widgets/toasts
import ../rules/review { Review }
import ../state/saved
import ../state/today
import ../words/summary { Summary }

pub view SummaryDialog(title: Str, review: Review, on.close) {
  live sheet = Summary(saved.parents, title, review, today.night)

  <dialog.Dialog class="summary" aria-label="Summary of the proposal" on.close={on.close()}>
    <div class="buttons row">
      <button class="primary" on.click={Window.print()}><Icon name={icons.printer}/>"Print"</button>
      <button on.click={copy_text(@sheet.plain_text())}>
        <Icon name={icons.clipboard}/>"Copy as text"
      </button>
      <button class="ghost end" on.click={on.close()}>"Close"</button>
    </div>
    <article>
      <h2>{@sheet.heading}</h2>
      <p>{@sheet.introduction}</p>
      for section in @sheet.sections {
        <section>
          <h3 class="caption">{section.heading}</h3>
          <ul>
            for i, line in section.lines key i { <li>{line}</li> }
          </ul>
        </section>
      }
      <div class="signatures">
        for i, name in @sheet.signers key i { <p>"{name}, signature and date"</p> }
      </div>
    </article>
  </dialog.Dialog>
}

action copy_text(text: Text) {
  skip if running

  if await Clipboard.write(text) {
    toasts.show("The summary is copied.", kind: :success)
  } else {
    toasts.show("This browser wouldn't copy it.", kind: :error)
  }
}
