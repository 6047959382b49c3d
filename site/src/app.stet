import icons { Icon }
import widgets/tooltips
import ./views/calendar { Calendar }
import ./views/figures { Figures }
import ./views/history
import ./views/stepper { Stepper }

view Page() {
  <div class="page" on.keydown={history.press(event)}>
    <header class="top">
      <h1>
        <span class="house home-a"><Icon name={icons.house}/></span>
        <span class="house home-b"><Icon name={icons.house}/></span>
        "Two Homes"
      </h1>
      <history.Buttons/>
    </header>
    <main>
      <Stepper/>
      <Figures/>
      <Calendar/>
    </main>
    <tooltips.Tooltips/>
  </div>
}
