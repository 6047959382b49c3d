import icons { Icon }
import uploads
import widgets/dialog
import ../state/sharing
import ../state/showing
import ./new_family

pub view ShareButton() {
  var is_open = false

  <button on.click={@is_open = true}><Icon name={icons.share_2}/>"Share"</button>
  if @is_open { <ShareDialog on.close={@is_open = false}/> }
}

view ShareDialog(on.close) {
  fn open_file(files: List<File>) {
    sharing.open_file(files.first() else return)
    on.close()
  }

  fn start_again() {
    new_family.open()
    on.close()
  }

  <dialog.Dialog aria-label="Share and save" on.close={on.close()}>
    <h2>"Share and save"</h2>
    <p class="muted">"Your calendar is kept only in this browser."</p>
    <ul class="list">
      <li>
        <div>
          "Send it to the other parent"
          <small>
            "The link holds a copy, with all your proposals. Anyone who has it can read it."
          </small>
        </div>
        <button class="primary" on.click={sharing.copy_link()}>"Copy link"</button>
      </li>
      <li>
        <div>
          "Add to a calendar app"
          <small>"The handovers of {showing.year}, as they're agreed today."</small>
        </div>
        <button on.click={sharing.save_handovers()}>"Download .ics"</button>
      </li>
      <li>
        <div>"Keep a backup"</div>
        <uploads.FileButton accept=".json" multiple={false} on.files={open_file(value)}>
          "Open file"
        </uploads.FileButton>
        <button on.click={sharing.save_file()}>"Save file"</button>
      </li>
      <li>
        <div>"Start again"</div>
        <button on.click={start_again()}>"New calendar"</button>
      </li>
    </ul>
    <footer><button on.click={on.close()}>"Close"</button></footer>
  </dialog.Dialog>
}
