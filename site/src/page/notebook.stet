// The gardener's notebook, which has a row for each planter in each season.
import extra/data_table { column }
import widgets/dialog
import ../report { Report }
import ../results { Entry }
import ../rules/garden { PlanterId, planter_count }
import ./saving
import ./session
import ./thumbnail { Thumbnail }

pub view Notebook(report: Report) {
  live this_season = results.entries(session.season, report.outcomes)
  live columns = [
    column("soil", "Soil", width: 190, cell_class: "wrap"),
    column("watering", "Watering", width: 88, cell_class: "wrap"),
    column("ration", "Ration", width: 116, numeric: true),
    column("copies", "Copy to", width: 112, has_data: false),
    column("season", "Season", width: 80, numeric: true),
    column("planter", "Planter", width: 76, numeric: true),
    column("healthy_days", "Healthy days", width: 112, numeric: true),
    column("marks", "Marks", width: 96, has_data: false),
    column("drunk", "Drunk", width: 72, numeric: true),
    column("stored", "Stored", width: 76, numeric: true),
    column("evaporated", "Evaporated", width: 104, numeric: true),
    column("drained", "Drained", width: 80, numeric: true),
  ]
  live table = data_table.table(
    @this_season + session.earlier_seasons,
    entry => "{entry.season}-{entry.planter}",
    @columns,
    is_paged: false,
  )

  var notice = ""

  fn copy_row(entry: Entry, to: PlanterId) {
    session.send(:copy_row(entry.arrangement.unpack(), to))
    @notice =
      "Planter {to + 1} is now arranged as planter {entry.planter} was in season {entry.season}."
  }

  <dialog.Dialog
    class="notebook"
    aria-label="The gardener's notebook"
    on.close={session.show_notebook(false)}
  >
    <h2>
      if report.is_over { "The season is over" } else { "The season so far" }
    </h2>
    <saving.Failure/>
    <p id="verdict">{results.verdict(@this_season, report.is_over)}</p>
    <data_table.Table table={@table} label="Seasons" style.max-height="56dvh">
      view cell(entry, field) {
        match field {
          "soil" => <div class="soil"><Thumbnail packed={entry.arrangement}/>{entry.soil}</div>
          "ration" => "{entry.ration} mL a day"
          "healthy_days" => "{entry.healthy_days.to_fixed(1)}"
          "marks" => <Marks entry={entry}/>
          "drunk" => "{entry.drunk.with_commas()}"
          "stored" => "{entry.stored.with_commas()}"
          "evaporated" => "{entry.evaporated.with_commas()}"
          "drained" => "{entry.drained.with_commas()}"
          "copies" => <Copies entry={entry} on.copy_to={copy_row(entry, value)}/>
          else => "{@table.cell_text(entry, field)}"
        }
      }
    </data_table.Table>
    <p id="copied" role="status">{@notice}</p>
    <footer>
      <small>"A row names all that its plant lived with. Water is in milliliters."</small>
      <button
        class="ghost"
        disabled={session.earlier_seasons.is_empty()}
        on.click={
          @notice = ""
          session.empty_notebook()
        }
      >
        "Empty the notebook"
      </button>
      <button on.click={session.show_notebook(false)}>"Close"</button>
      <button class="primary" on.click={session.replant()}>"Start a new season"</button>
    </footer>
  </dialog.Dialog>
}

view Marks(entry: Entry) {
  <div class="marks">
    if entry.is_changed { <span class="badge warning">"Changed"</span> }
    if entry.is_unfinished { <span class="badge">"Unfinished"</span> }
  </div>
}

view Copies(entry: Entry, on.copy_to: PlanterId) {
  <div class="copies">
    for id in 0..planter_count {
      <button
        class="small"
        aria-label="Copy season {entry.season}'s planter {entry.planter} to planter {id + 1}"
        on.click={on.copy_to(id)}
      >
        "{id + 1}"
      </button>
    }
  </div>
}
