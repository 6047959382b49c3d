// What saving a later pattern would change.
import ../rules/days
import ../rules/later_patterns { Change }
import ../rules/outlook { Outlook, Standing, YearAhead }
import ../state/saved
import ../state/today
import ../words/dates
import ../words/phrases { alphabetical, block_line, listed, shares, swap_name, time_away }
import ../words/row { Row }
import ./rows { Rows }

pub view PatternOutlook(change: Change) {
  live ahead = Outlook(saved.agreement, change, today.night)
  live order = alphabetical(saved.parents)
  live counts =
    @ahead.years.map(it => year_row(it, year => shares(saved.parents, @order, year.overnights)))
  live stretches = @ahead.years.map(it => year_row(it, year => longest_away(year, it.year)))

  fn longest_away(figures: Standing, year: Int) -> Text {
    @order
      .map(home => {
        length = time_away(figures.away_from(home), days.whole_year(year), figures.searched)
        "{length} from {saved.parents.name(home)}"
      })
      .join(", ")
  }

  <div class="outlook">
    <section class="counts">
      <h3 class="caption">"Overnights"</h3>
      <Rows rows={@counts} before="Now" after="Afterwards"/>
    </section>
    <section class="stretches">
      <h3 class="caption">"Longest stretches away"</h3>
      <Rows rows={@stretches} before="Now" after="Afterwards"/>
    </section>
  </div>
  if @ahead.earliest_past is some(night) {
    <p class="past alert warning" role="status">
      "Nights before today would move. The earliest is {dates.full(night)}."
    </p>
  }
  for stay in @ahead.broken key stay.at {
    swap = saved.agreement.swaps[stay.at]
    <div class="broken alert warning" role="status">
      <div>
        "The agreed stay “{swap_name(swap.title, swap.moves)}” would be broken up. These nights would leave it:"
        <ul>
          for i, block in stay.leaving key i { <li>{block_line(saved.parents, block)}</li> }
        </ul>
      </div>
    </div>
  }
}

fn year_row(year: YearAhead, describe: fn(Standing) -> Text) -> Row {
  topic = "{listed(year.children)} in {year.year}"
  Row { topic, before: describe(year.now), after: describe(year.afterwards) }
}
