import icons { Icon }
import ../state/showing
import ../state/today
import ../words/dates

pub view Stepper() {
  live unit = if showing.screen == :month { "month" } else { "year" }

  <div class="stepper">
    <button class="ghost icon" aria-label="Previous {@unit}" on.click={showing.step(-1)}>
      <Icon name={icons.chevron_left}/>
    </button>
    <button class="ghost icon" aria-label="Next {@unit}" on.click={showing.step(1)}>
      <Icon name={icons.chevron_right}/>
    </button>
    <h2 aria-live="polite">
      if showing.screen == :month { "{dates.month_name(showing.month)} " }
      "{showing.year}"
    </h2>
    <button class="ghost small" on.click={showing.go_to(today.night)}>"Today"</button>
  </div>
}
