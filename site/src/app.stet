import icons { Icon }
import widgets/dialog
import widgets/toasts
import widgets/tooltips
import ./state/proposing
import ./views/calendar { Calendar }
import ./views/figures { Figures }
import ./views/history
import ./views/proposal_panel { ProposalPanel }
import ./views/stepper { Stepper }
import ./views/swap_lists { SwapLists }

// No handler can agree a proposal without asking first.
claim before proposing.agree() { dialog.confirm returned true }

view Page() {
  <div class="page" on.keydown={history.press(event)}>
    <header class="top">
      <h1>
        <span class="house home-a"><Icon name={icons.house}/></span>
        <span class="house home-b"><Icon name={icons.house}/></span>
        "Two Homes"
      </h1>
      <history.Buttons/>
    </header>
    <main class="pile">
      <Stepper/>
      <div class="with-side">
        <div class="pile"><Figures/><Calendar/></div>
        <aside class="pile"><ProposalPanel/><SwapLists/></aside>
      </div>
    </main>
    <dialog.ConfirmDialog/>
    <toasts.ToastList/>
    <tooltips.Tooltips/>
  </div>
}
