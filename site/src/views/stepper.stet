import icons { Icon }
import ../state/showing
import ../state/today

pub view Stepper() {
  <div class="stepper">
    <button class="ghost icon" aria-label="Previous year" on.click={showing.step(-1)}>
      <Icon name={icons.chevron_left}/>
    </button>
    <h2 aria-live="polite">"{showing.year}"</h2>
    <button class="ghost icon" aria-label="Next year" on.click={showing.step(1)}>
      <Icon name={icons.chevron_right}/>
    </button>
    <button class="ghost small" on.click={showing.go_to(today.night)}>"Today"</button>
  </div>
}
