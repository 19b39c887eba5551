// The gardener's notebook, which has a row for each planter in each season since the page opened.
import extra/data_table { column }
import widgets/dialog
import ../report { Report }
import ../results
import ./session

pub view Notebook(report: Report) {
  live this_season = results.entries(session.season, report.standings)
  live columns = [
    column("season", "Season", numeric: true),
    column("planter", "Planter", numeric: true),
    column("soil", "Soil"),
    column("watering", "Watering"),
    column("healthy_days", "Healthy days", numeric: true),
    column("drunk", "Drunk, mL", numeric: true),
    column("evaporated", "Evaporated, mL", numeric: true),
    column("drained", "Drained, mL", numeric: true),
  ]
  live table = data_table.table(
    @this_season + session.earlier_seasons,
    entry => "{entry.season}-{entry.planter}",
    @columns,
    is_paged: false,
  )

  <dialog.Dialog
    class="notebook"
    aria-label="The gardener's notebook"
    on.close={session.show_notebook(false)}
  >
    <h2>
      if report.is_over { "The season is over" } else { "The season so far" }
    </h2>
    <p id="verdict">{results.verdict(@this_season, report.is_over)}</p>
    <data_table.Table table={@table} label="Seasons" style.max-height="50dvh"/>
    <footer>
      <button on.click={session.show_notebook(false)}>"Close"</button>
      <button class="primary" on.click={session.replant()}>"Start a new season"</button>
    </footer>
  </dialog.Dialog>
}
