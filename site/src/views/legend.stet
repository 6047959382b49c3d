import ../rules/pattern { Home }
import ../state/saved

pub view Legend() {
  live children = saved.agreement.children.map(child => child.name)

  <ul class="legend" aria-label="Key">
    for home in Home.all {
      <li>
        <span class="ribbon starts ends home-{home.name}"></span>
        {saved.parents.name(home)}
      </li>
    }
    <li><span class="holiday-swatch"></span>"Holiday"</li>
    <li><span class="ribbon starts ends home-a proposed"></span>"Proposed"</li>
    <li><span class="ribbon starts ends home-a swapped"></span>"Agreed swap"</li>
    <li><span class="mark new-handover"></span>"New handover"</li>
    if @children.size > 1 {
      <li><span class="mark apart"></span>"Siblings apart"</li>
      <li>"Lines from the top: {@children.join(", ")}"</li>
    }
  </ul>
}
