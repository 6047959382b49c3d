// A pattern, drawn on the real dates of the round that holds `day`.
import ../rules/days { Weekday }
import ../rules/pattern { Home, Pattern, Preset, max_weeks, mirrored, preset_of }
import ../state/saved
import ../words/dates

pub view PatternEditor(name: Str, label: Str, pattern: Pattern, day: Int, on.change: Pattern) {
  // Counting from this round means that a new length leaves the dates on the screen where they are.
  live current = Pattern { ..pattern, start: pattern.round_start(day) }

  fn set(changed: Pattern) { on.change(changed) }

  <div class="choices">
    <label>
      "Pattern"
      <select
        aria-label={label}
        value={preset_of(@current.cycle)}
        on.change={if value is some(preset) { set(Pattern { ..@current, cycle: preset.cycle() }) }}
      >
        <option value="" disabled>"Your own"</option>
        for preset in Preset.all { <option value={preset.name}>{preset.label}</option> }
      </select>
    </label>
    <label>
      "Length"
      <select
        aria-label="Weeks in {label}"
        value={@current.weeks()}
        on.change={set(@current.with_weeks(value))}
      >
        for weeks in 1..=max_weeks {
          <option value={weeks}>{weeks.with_noun("week", "weeks")}</option>
        }
      </select>
    </label>
  </div>
  <div class="cycle" role="group" aria-label="{name}'s nights">
    <span></span>
    for weekday in Weekday.all { <small>{weekday.short}</small> }
    for i, home in @current.cycle key i {
      night = @current.start + i
      if i % 7 == 0 { <small class="week">{dates.day_and_month(night)}</small> }
      <button
        type="button"
        class="plain home-{home.name}"
        aria-label="{name}, {dates.short(night)}, with {saved.parents.name(home)}"
        on.click={set(@current.with_night_switched(i))}
      >
        {saved.parents.name(home)}
      </button>
    }
  </div>
  <div class="row">
    <button
      type="button"
      class="small"
      on.click={set(Pattern { ..@current, cycle: mirrored(@current.cycle) })}
    >
      "Switch parents"
    </button>
    if @current.weeks() > 1 {
      <button type="button" class="small" on.click={set(@current.a_week_later())}>
        "Start a week later"
      </button>
    }
  </div>
}
