// The year's agreed handovers.
import fields
import time
import extra/data_table { DataTable, column }
import ../rules/days
import ../rules/handover
import ../rules/pattern { Home }
import ../state/saved
import ../state/showing
import ../state/today
import ../words/dates
import ../words/phrases

data Row {
  id: Text,
  date: time.Date,
  children: Text,
  from: Text,
  to: Text,
  home: Home,
  place: Text,
}

Row is fields.Fields

pub view HandoverTable() {
  var shows_past = false

  live is_this_year = showing.period.has(today.night)
  live period = if @is_this_year and not @shows_past {
    days.between(today.night, showing.period.last)
  } else {
    showing.period
  }

  live rows = handover.during(showing.timelines, @period).map(it => Row {
    id: "{it.day} {it.to.name} {it.is_at_school}",
    date: days.date_of(it.day),
    children: phrases.listed(it.children),
    from: saved.parents.name(it.to.other()),
    to: saved.parents.name(it.to),
    home: it.to,
    place: phrases.place(it.is_at_school),
  })

  live columns = [
    column("date", "Date"),
    column("children", "Children"),
    column("from", "From"),
    column("to", "To", filter: true),
    column("place", "Where", filter: true),
  ]
  live table = data_table.table(@rows, row => row.id, @columns)

  <section class="paper pile">
    <header class="row">
      <p class="muted">
        "These are the agreed handovers. At school, one parent drops off in the morning and the other collects."
      </p>
      if @is_this_year {
        <label class="end">
          <input type="checkbox" checked={edit @shows_past}/>"Include past ones"
        </label>
      }
    </header>
    <DataTable
      table={@table}
      label="Handovers"
      empty="There are no handovers to show for this year."
    >
      view cell(row, field) {
        match field {
          "date" => "{dates.full(row.date.day_number())}"
          "to" => <span><span class="dot home-{row.home.name}"></span>{row.to}</span>
          else => "{@table.cell_text(row, field)}"
        }
      }
    </DataTable>
  </section>
}
