import widgets/dialog
import widgets/tabs
import widgets/toasts
import widgets/tooltips
import ./state/proposing
import ./state/showing
import ./views/calendar { Calendar }
import ./views/figures { Figures }
import ./views/handover_table { HandoverTable }
import ./views/history
import ./views/proposal_panel { ProposalPanel }
import ./views/stepper { Stepper }
import ./views/swap_lists { SwapLists }
import ./views/top_bar { TopBar }

// No handler can agree a proposal without asking first.
claim before proposing.agree() { dialog.confirm returned true }

view Page() {
  <div class="page" on.keydown={history.press(event)}>
    <TopBar/>
    <main>
      <tabs.Panel id="screens">
        <div class="with-side">
          <div class="pile">
            <Stepper/>
            <Figures/>
            if showing.screen == :handovers { <HandoverTable/> } else { <Calendar/> }
          </div>
          <aside class="pile"><ProposalPanel/><SwapLists/></aside>
        </div>
      </tabs.Panel>
    </main>
    <dialog.ConfirmDialog/>
    <toasts.ToastList/>
    <tooltips.Tooltips/>
  </div>
}
