// A child's regular pattern, drawn on the real dates of its current round.
import ../rules/agreement { Child }
import ../rules/days { Weekday }
import ../rules/pattern { Home, Pattern, Preset, max_weeks, mirrored, preset_of }
import ../state/arranging
import ../state/saved
import ../state/today
import ../words/dates

pub view PatternEditor(child: Child) {
  // Counting from this round means that a new length leaves the dates on the screen where they are.
  live current = Pattern { ..child.pattern, start: child.pattern.round_start(today.night) }

  fn set(changed: Pattern) { arranging.set_pattern(child.id, changed) }

  <div class="choices">
    <label>
      "Pattern"
      <select
        aria-label="{child.name}'s pattern"
        value={preset_of(@current.cycle)}
        on.change={if value is some(preset) { set(Pattern { ..@current, cycle: preset.cycle() }) }}
      >
        <option value="" disabled>"Your own"</option>
        for preset in Preset.all { <option value={preset.name}>{preset.label}</option> }
      </select>
    </label>
    <label>
      "Length"
      <select
        aria-label="Weeks in {child.name}'s pattern"
        value={@current.weeks()}
        on.change={set(@current.with_weeks(value))}
      >
        for weeks in 1..=max_weeks {
          <option value={weeks}>{weeks.with_noun("week", "weeks")}</option>
        }
      </select>
    </label>
  </div>
  <div class="cycle" role="group" aria-label="{child.name}'s nights">
    <span></span>
    for weekday in Weekday.all { <small>{weekday.short}</small> }
    for i, home in @current.cycle key i {
      night = @current.start + i
      if i % 7 == 0 { <small class="week">{dates.day_and_month(night)}</small> }
      <button
        class="plain home-{home.name}"
        aria-label="{child.name}, {dates.short(night)}, with {saved.parents.name(home)}"
        on.click={set(@current.with_night_switched(i))}
      >
        {saved.parents.name(home)}
      </button>
    }
  </div>
  <div class="row">
    <button class="small" on.click={set(Pattern { ..@current, cycle: mirrored(@current.cycle) })}>
      "Switch parents"
    </button>
    if @current.weeks() > 1 {
      <button class="small" on.click={set(@current.a_week_later())}>"Start a week later"</button>
    }
    for sibling in saved.agreement.children {
      if not sibling.pattern.is_same_as(child.pattern) {
        <button class="small" on.click={set(sibling.pattern)}>"Same as {sibling.name}"</button>
      }
    }
  </div>
}
