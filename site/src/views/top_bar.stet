import icons { Icon }
import widgets/tabs
import ../state/showing { Screen }
import ./history
import ./share_dialog { ShareButton }

pub view TopBar() {
  <header>
    <h1>
      <span class="house home-a"><Icon name={icons.house}/></span>
      <span class="house home-b"><Icon name={icons.house}/></span>
      "Two Homes"
    </h1>
    <nav>
      <tabs.Tabs
        id="screens"
        aria-label="Views"
        items={Screen.all}
        selected={showing.screen}
        on.select={showing.open(value)}
      >
        view label(screen) { {screen.label} }
      </tabs.Tabs>
    </nav>
    <div class="tools"><history.Buttons/><ShareButton/></div>
  </header>
}
