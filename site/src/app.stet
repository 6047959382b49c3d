import icons { Icon }
import ./views/calendar { Calendar }
import ./views/stepper { Stepper }

view Page() {
  <div class="page">
    <header class="top">
      <h1>
        <span class="house home-a"><Icon name={icons.house}/></span>
        <span class="house home-b"><Icon name={icons.house}/></span>
        "Two Homes"
      </h1>
    </header>
    <main>
      <Stepper/>
      <Calendar/>
    </main>
  </div>
}
