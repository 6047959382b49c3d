import widgets/dialog
import widgets/tabs
import widgets/toasts
import widgets/tooltips
import ./state/proposing
import ./state/saved
import ./state/showing
import ./views/calendar { Calendar }
import ./views/figures { Figures }
import ./views/handover_table { HandoverTable }
import ./views/history
import ./views/holiday_list { HolidayList }
import ./views/new_family
import ./views/people { People }
import ./views/proposal_panel { JumpToProposal, ProposalPanel }
import ./views/share_dialog { OfferDialog }
import ./views/stepper { Stepper }
import ./views/swap_lists { SwapLists }
import ./views/top_bar { TopBar }

// Any handler that marks the open proposal as agreed has to ask first.
claim before proposing.agree() { dialog.confirm returned true }

view Page() {
  <div class="page" on.keydown={history.press(event)}>
    <TopBar/>
    if saved.is_unreadable {
      <p class="alert danger" role="alert">
        "Your saved calendar couldn't be read, so this is the example. If you have a backup, open it from Share."
      </p>
    }
    <main>
      <tabs.Panel id="screens">
        match showing.screen {
          :year | :month => <BesideProposal><Calendar/></BesideProposal>
          :handovers => <BesideProposal><HandoverTable/></BesideProposal>
          :agreement => <AgreementScreen/>
        }
      </tabs.Panel>
    </main>
    <new_family.Dialog/>
    <OfferDialog/>
    <dialog.ConfirmDialog/>
    <toasts.ToastList/>
    <tooltips.Tooltips/>
  </div>
}

view Heading() {
  <div class="heading row"><Stepper/><new_family.ExampleNotice/></div>
}

view BesideProposal(children: view()) {
  <div class="with-side">
    <div class="pile">
      <Heading/>
      <Figures/>
      children()
      <JumpToProposal/>
    </div>
    <aside class="pile screen-only"><ProposalPanel/><SwapLists/></aside>
  </div>
}

view AgreementScreen() {
  <div class="pile">
    <Heading/>
    <Figures/>
    <div class="halves">
      <div class="pile"><People/></div>
      <HolidayList/>
    </div>
  </div>
}
