// One day in words. Its form does what a drag does, for the keys or a tap.
import widgets/floating
import ../rules/days { Night }
import ../rules/timeline { Timeline }
import ../rules/timing { Length }
import ../state/proposing
import ../state/saved
import ../state/showing
import ../words/dates
import ../words/phrases

pub view DayCard(night: Night, on.close) {
  fn close() {
    on.close()
    Window.focus("night-{night}")
  }

  task close_on_press_outside {
    await Window.wait_for_press_outside("#day-card")
    await on.close()
  }

  <floating.Panel
    id="day-card"
    anchor={:element("#night-{night}")}
    placement={floating.Placement { align: :center }}
  >
    <div class="day-card" role="dialog" aria-label={dates.full(night)} on.keydown.escape={close()}>
      <h3>{dates.full(night)}</h3>
      for i, child in showing.timelines key child.child {
        <ChildDay agreed={child} proposed={proposing.drawn[i]} night={night}/>
      }
      <SwapForm night={night} on.done={close()}/>
    </div>
  </floating.Panel>
}

view ChildDay(agreed: Timeline, proposed: Timeline, night: Night) {
  live home = agreed.home(night)

  <div class="child-day home-{@home.name}">
    <b>"{agreed.name} sleeps at {saved.parents.name(@home)}'s"</b>
    <div>{phrases.reason(agreed.at(night))}</div>
    if agreed.at(night).begins_pattern { <div>"First night of a new pattern"</div> }
    <div>{phrases.journey(saved.parents, agreed, night)}</div>
    if proposed.home(night) != @home {
      <div class="primary">"Proposed: at {saved.parents.name(@home.other())}'s instead"</div>
    }
  </div>
}

view SwapForm(night: Night, on.done) {
  var nights: Length? = 1
  live last = min(night + (@nights else 1) - 1, days.whole_year(days.last_year).last)
  live stroke = proposing.shown_between(night, @last)
  live children = saved.agreement.children.filter(it => @stroke.children.has(it.id))
  live whom = if proposing.has_gone {
    phrases.chosen(proposing.choice)
  } else {
    phrases.listed(@children.map(it => it.name))
  }

  live aim = @stroke.to.map(home => "with {saved.parents.name(home)}") else "to take back"

  fn submit() {
    if proposing.add(night, @last) { on.done() }
  }

  <form on.submit={submit()}>
    <label>
      "Nights {@aim} for {@whom}, from this one"
      <input id="swap-nights" inputmode="numeric" required value={edit @nights}/>
    </label>
    <button class="primary" autofocus>
      if @stroke.to is none { "Take back" } else { "Propose" }
    </button>
  </form>
}
