// The year's totals. Each is what's agreed, with the proposal's beside it where that differs.
import ../rules/handover
import ../rules/pattern { Home }
import ../rules/timeline { Timeline }
import ../state/proposing
import ../state/saved
import ../state/showing
import ../words/dates
import ../words/phrases { time_away }

pub view Figures() {
  <div class="figures">
    for i, child in showing.timelines key child.child {
      <ChildFigures agreed={child} proposed={proposing.if_agreed[i]}/>
    }
    <FamilyFigures/>
  </div>
}

view ChildFigures(agreed: Timeline, proposed: Timeline) {
  <section class="child paper" aria-label="{agreed.name}'s year">
    <header>
      <h3>{agreed.name}<small>" in {showing.year}"</small></h3>
      for home in Home.all {
        nights = agreed.overnights(home, showing.period)
        <span class="ribbon starts ends home-{home.name}" style.flex-grow={nights}></span>
      }
    </header>
    for home in Home.all {
      <ParentFigures agreed={agreed} proposed={proposed} home={home}/>
    }
  </section>
}

view ParentFigures(agreed: Timeline, proposed: Timeline, home: Home) {
  live nights = agreed.overnights(home, showing.period)
  live percent = 100.0 * F64(@nights) / F64(showing.period.size())
  live away = agreed.longest_away(home, showing.period)
  live proposed_away = proposed.longest_away(home, showing.period)

  <dl>
    <dt><span class="dot home-{home.name}"></span>"Nights with {saved.parents.name(home)}"</dt>
    <dd class="overnights">
      <strong>"{@nights}"</strong>
      <small>" {@percent.to_fixed(1)}%"</small>
      <IfAgreed now="{@nights}" then="{proposed.overnights(home, showing.period)}"/>
    </dd>
    <dt>"Longest away from {saved.parents.name(home)}"</dt>
    <dd class="away">
      <b>{time_away(@away, showing.period, agreed.span())}</b>
      if @away is some(span) and span.is_inside(agreed.span()) {
        <small>" {dates.brief_span(span)}"</small>
      }
      <IfAgreed
        now={time_away(@away, showing.period, agreed.span())}
        then={time_away(@proposed_away, showing.period, agreed.span())}
      />
    </dd>
  </dl>
}

view FamilyFigures() {
  live apart = timeline.nights_apart(showing.timelines, showing.period).size
  live handovers = handover.during(showing.timelines, showing.period).size

  <dl class="family paper">
    <div>
      <dt>"Handovers in {showing.year}"</dt>
      <dd class="handover-count">
        <strong>"{@handovers}"</strong>
        <IfAgreed
          now="{@handovers}"
          then="{handover.during(proposing.if_agreed, showing.period).size}"
        />
      </dd>
    </div>
    if showing.timelines.size > 1 {
      <div>
        <dt>"Siblings apart"</dt>
        <dd class="apart-count">
          <b>{dates.nights(@apart)}</b>
          <IfAgreed
            now="{@apart}"
            then="{timeline.nights_apart(proposing.if_agreed, showing.period).size}"
          />
        </dd>
      </div>
    }
  </dl>
}

// It keeps its line even when it's empty, so that the calendar doesn't move under a drag.
view IfAgreed(now: Str, then: Str) {
  <div class="if-agreed">
    if then != now { "{then} if agreed" }
  </div>
}
