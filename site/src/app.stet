import widgets/dialog
import widgets/tabs
import widgets/toasts
import widgets/tooltips
import ./rules/agreement { Agreement }
import ./rules/plan { Plan }
import ./state/saved
import ./state/sharing
import ./state/showing
import ./views/calendar { Calendar }
import ./views/figures { Figures }
import ./views/handover_table { HandoverTable }
import ./views/history
import ./views/holiday_list { HolidayList }
import ./views/new_family
import ./views/offer_dialog { OfferDialog }
import ./views/people { People }
import ./views/proposal_panel { JumpToProposal, ProposalPanel }
import ./views/stepper { Stepper }
import ./views/swap_lists { SwapLists }
import ./views/top_bar { TopBar }

// No handler can add a swap, or reopen one, without asking first.
claim before Agreement.add_swap(_, _) { dialog.confirm returned true }
claim before Plan.reopen(_, _) { dialog.confirm returned true }

// These are the only ways to change the saved plan. The first two take any handler's closure, and
// rules/edits proves that none of those makes a swap.
claim never uses saved.change except [
  saved.change_proposals,
  saved.change_setup,
  saved.agree,
  saved.reopen,
  saved.remove_child,
  saved.start_family,
  saved.replace_with,
]

claim never uses Storage.set except [saved.change, saved.step_back, saved.step_forward]

// Only a link or a file replaces it whole.
claim never uses saved.replace_with except [sharing.accept_offer]
claim never uses sharing.accept_offer except [OfferDialog, sharing.receive]

view Page() {
  <div class="page" on.keydown={history.press(event)}>
    <TopBar/>
    if saved.is_unreadable {
      <p class="alert danger" role="alert">
        "Your saved calendar couldn't be read, so this is the example. If you have a backup, open it from Share."
      </p>
    }
    <main>
      <tabs.Panel id="screens">
        match showing.screen {
          :year | :month => <BesideProposal><Calendar/></BesideProposal>
          :handovers => <BesideProposal><HandoverTable/></BesideProposal>
          :agreement => <AgreementScreen/>
        }
      </tabs.Panel>
    </main>
    <new_family.Dialog/>
    <OfferDialog/>
    <dialog.ConfirmDialog/>
    <toasts.ToastList/>
    <tooltips.Tooltips/>
  </div>
}

view Heading() {
  <div class="heading row"><Stepper/><new_family.ExampleNotice/></div>
}

view BesideProposal(children: view()) {
  <div class="with-side">
    <div class="pile">
      <Heading/>
      <Figures/>
      children()
      <JumpToProposal/>
    </div>
    <aside class="pile screen-only"><ProposalPanel/><SwapLists/></aside>
  </div>
}

view AgreementScreen() {
  <div class="pile">
    <Heading/>
    <Figures/>
    <div class="halves">
      <div class="pile"><People/></div>
      <HolidayList/>
    </div>
  </div>
}
