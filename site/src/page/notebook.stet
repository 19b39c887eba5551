// The gardener's notebook, which has a row for each planter in each season since the page opened.
import extra/data_table { column }
import widgets/dialog
import ../report { Report }
import ../results
import ./session

pub view Notebook(report: Report) {
  live this_season = results.entries(session.season, report.outcome)
  live columns = [
    column("soil", "Soil", width: 160, cell_class: "wrap"),
    column("watering", "Watering", width: 100, cell_class: "wrap"),
    column("season", "Season", width: 88, numeric: true),
    column("planter", "Planter", width: 88, numeric: true),
    column("healthy_days", "Healthy days", width: 124, numeric: true),
    column("drunk", "Drunk", width: 88, numeric: true),
    column("evaporated", "Evaporated", width: 116, numeric: true),
    column("drained", "Drained", width: 92, numeric: true),
  ]
  live table = data_table.table(
    @this_season + session.earlier_seasons,
    entry => "{entry.season}-{entry.planter}",
    @columns,
    is_paged: false,
  )

  <dialog.Dialog
    class="notebook"
    aria-label="The gardener's notebook"
    on.close={session.show_notebook(false)}
  >
    <h2>
      if report.is_over { "The season is over" } else { "The season so far" }
    </h2>
    <p id="verdict">{results.verdict(@this_season, report.is_over)}</p>
    <data_table.Table table={@table} label="Seasons" style.max-height="50dvh"/>
    <footer>
      <small>"A row names all that its plant lived with. Water is in milliliters."</small>
      <button on.click={session.show_notebook(false)}>"Close"</button>
      <button class="primary" on.click={session.replant()}>"Start a new season"</button>
    </footer>
  </dialog.Dialog>
}
