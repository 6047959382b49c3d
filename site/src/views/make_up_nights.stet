import ../rules/days { Span }
import ../rules/impact { Impact }
import ../rules/stepping { Direction, Stepped }
import ../rules/suggestions { Aim }
import ../state/proposing
import ../state/saved
import ../words/dates
import ../words/phrases { listed }

pub view MakeUpNights() {
  <div class="make-up">
    <h3 class="caption">"Make-up nights"</h3>
    match proposing.advice {
      :none_needed => <p>
        "None needed. In all, each child has as many nights with each parent as before."
      </p>
      :none_found(searched) => <p>
        "There aren't enough ordinary nights by the end of {days.year_of(searched.last)} to give back, and holidays are never used."
      </p>
      :options(period, _, _) => {
        <p>
          "Any one of these restores the count for {years(period)}, and takes nobody's holiday."
        </p>
        <ul on.pointerleave={proposing.preview(none)}>
          for it in proposing.options key it.shown.aim { <Option stepped={it} period={period}/> }
        </ul>
      }
    }
  </div>
}

fn years(period: Span) -> Text {
  (first, last) = (days.year_of(period.first), days.year_of(period.last))
  if first == last { "{first}" } else { "{first} to {last} together" }
}

view Option(stepped: Stepped, period: Span) {
  live is_one_year = days.year_of(period.first) == days.year_of(period.last)

  option = stepped.shown
  is_previewed = proposing.previewed == option.aim

  // Only the suggestion in hand is read out as it changes, or every drag would announce them all.
  <li
    class.previewed={is_previewed}
    aria-live={if is_previewed { "polite" } else { "off" }}
    on.pointerenter={proposing.preview(option.aim)}
    on.focusin={proposing.preview(option.aim)}
    on.focusout={proposing.preview(none)}
  >
    <b>
      {option.aim.label} if stepped.weeks != 0 { " (moved)" }
    </b>
    // These come before the text that a step rewraps, so that they stay under the pointer.
    <StepButtons stepped={stepped}/>
    <div>
      for i, block in option.added key i {
        <div class="block">
          <span class="dot home-{block.to.name}"></span>
          if @is_one_year {
            "{dates.with_weekdays(block.span)}"
          } else {
            "{dates.full_span(block.span)}"
          }
          if block.children.size < saved.agreement.children.size { ", {listed(block.children)}" }
          " with {saved.parents.name(block.to)}"
        </div>
      }
    </div>
    <button
      class="add small"
      aria-label="Add make-up nights: {option.aim.label}"
      on.click={proposing.make_up(option.aim)}
    >
      "Add"
    </button>
    <small class="muted">{outcome(option.impact)}</small>
  </li>
}

view StepButtons(stepped: Stepped) {
  // A disabled button can't keep the focus. It goes to the pair and not to the other button, where
  // one press too many would step back.
  fn press(aim: Aim, direction: Direction) {
    proposing.step(aim, direction)
    if proposing.option(aim)?.next(direction) is none { Window.focus("steps-{aim.name}") }
  }

  aim = stepped.shown.aim

  <div
    id="steps-{aim.name}"
    class="steps"
    role="group"
    aria-label="Other dates for {aim.label}"
    tabindex="-1"
  >
    for direction in Direction.all {
      <button
        class="small"
        aria-label="{direction.label} make-up nights: {aim.label}"
        disabled={stepped.next(direction) is none}
        on.click={press(aim, direction)}
      >
        {direction.label}
      </button>
    }
  </div>
}

// What the whole proposal would come to, with these nights added.
fn outcome(effect: Impact) -> Text {
  extra = effect.extra_handovers
  var parts: List<Text> = [
    if extra == 0 {
      "No extra handovers"
    } else {
      "{extra.abs().with_noun("handover", "handovers")} {if extra > 0 { "more" } else { "fewer" }}"
    },
  ]
  if effect.longest_stretch() > 0 {
    parts.push("longest new stay {dates.nights(effect.longest_stretch())}")
  }

  if not effect.parted.is_empty() {
    parts.push("siblings apart {dates.nights(effect.nights_parted().size)}")
  }

  parts.join(", ")
}
