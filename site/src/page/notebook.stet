// The gardener's notebook, which has a row for each planter in each season since the page opened.
import extra/data_table { column }
import widgets/dialog
import ../report { Report }
import ../results { Entry }
import ./session

pub view Notebook(report: Report) {
  live this_season = results.entries(session.season, report.outcome, session.settings.ration)
  live columns = [
    column("soil", "Soil", width: 160, cell_class: "wrap"),
    column("watering", "Watering", width: 100, cell_class: "wrap"),
    column("ration", "Ration", width: 116, numeric: true),
    column("season", "Season", width: 88, numeric: true),
    column("planter", "Planter", width: 88, numeric: true),
    column("healthy_days", "Healthy days", width: 124, numeric: true),
    column("marks", "Marks", width: 108, cell_class: "wrap", has_data: false),
    column("drunk", "Drunk", width: 88, numeric: true),
    column("stored", "Stored", width: 88, numeric: true),
    column("evaporated", "Evaporated", width: 116, numeric: true),
    column("drained", "Drained", width: 92, numeric: true),
  ]
  live table = data_table.table(
    @this_season + session.earlier_seasons,
    entry => "{entry.season}-{entry.planter}",
    @columns,
    is_paged: false,
  )

  <dialog.Dialog
    class="notebook"
    aria-label="The gardener's notebook"
    on.close={session.show_notebook(false)}
  >
    <h2>
      if report.is_over { "The season is over" } else { "The season so far" }
    </h2>
    <p id="verdict">{results.verdict(@this_season, report.is_over)}</p>
    <data_table.Table table={@table} label="Seasons" style.max-height="50dvh">
      view cell(entry, field) {
        match field {
          "ration" => "{entry.ration} mL a day"
          "marks" => <Marks entry={entry}/>
          "drunk" => "{entry.drunk.with_commas()}"
          "stored" => "{entry.stored.with_commas()}"
          "evaporated" => "{entry.evaporated.with_commas()}"
          "drained" => "{entry.drained.with_commas()}"
          else => "{@table.cell_text(entry, field)}"
        }
      }
    </data_table.Table>
    <footer>
      <small>"A row names all that its plant lived with. Water is in milliliters."</small>
      <button on.click={session.show_notebook(false)}>"Close"</button>
      <button class="primary" on.click={session.replant()}>"Start a new season"</button>
    </footer>
  </dialog.Dialog>
}

view Marks(entry: Entry) {
  if entry.is_changed { <span class="badge warning">"Changed"</span> }
  " "
  if entry.is_unfinished { <span class="badge">"Unfinished"</span> }
}
