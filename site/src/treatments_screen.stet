// The sheet that restorers work from, which has each area's latest treatment.
import icons { Icon }
import locale
import extra/data_table
import ../../src/treatments { SheetRow, Standing }
import ./layout { Shell }
import ./treatment_views { Caution }

view TreatmentsScreen() at "/treatments" in Shell {
  live rows = await Server.treatments.sheet()

  <title>"Treatments · Tassello"</title>
  <header>
    <hgroup>
      <h1>"Treatments"</h1>
      <p>
        "What may be used on each area. A report of harm can halt one at any time, so look here before you start."
      </p>
    </hgroup>
  </header>
  if @rows.is_empty() {
    <div class="empty">
      <Icon name={icons.signature}/>
      <h2>"Nothing has been signed off yet"</h2>
      <p>"The head conservator signs off each area's treatment from its evidence."</p>
    </div>
  } else {
    <Sheet rows={@rows}/>
  }
}

view Sheet(rows: List<SheetRow>) {
  live statuses = Standing.all.map(it => data_table.FilterOption {
    value: it.name,
    label: treatment_views.standing_label(it),
  })

  live columns = [
    data_table.column("area", "Area", cell_class: "wrap", also_shows: ["painting"]),
    data_table.column("treatment.standing", "Status", options: @statuses, cell_class: "wrap"),
    data_table.column("treatment.method", "Method", cell_class: "wrap", also_shows: [
      "treatment.recipe", "treatment.instructions",
    ]),
    data_table.column("treatment.minutes", "Minutes"),
    data_table.column("treatment.at", "Signed", also_shows: ["treatment.signed_by"]),
  ]
  live table = data_table.table(rows, row => row.treatment.area_id, @columns)

  <data_table.Search table={@table}/>
  <data_table.Table table={@table} label="Treatments" class="sheet">
    view cell(row, field) { <SheetCell row={row} field={field}/> }
  </data_table.Table>
  if rows.size > 25 { <data_table.Footer table={@table}/> }
}

view SheetCell(row: SheetRow, field: Str) {
  live treatment = row.treatment
  live is_approved = @treatment.standing is :approved

  <div class="lines">
    match field {
      "area" => {
        <a class="row-link" href="/areas/{@treatment.area_id}">{row.area}</a>
        <small>{row.painting}</small>
      }
      "treatment.standing" => {
        <strong class="standing {@treatment.standing.name}">
          {treatment_views.standing_label(@treatment.standing)}
        </strong>
        <Caution treatment={@treatment}/>
      }
      "treatment.method" => {
        <span class.crossed-out={not @is_approved}>{@treatment.method}</span>
        if @is_approved {
          <small class="typed">{@treatment.recipe}</small>
          <span class="typed">{@treatment.instructions}</span>
        }
      }
      "treatment.minutes" => <strong class.crossed-out={not @is_approved}>
        "{@treatment.minutes}"
      </strong>
      else => {
        <span>{locale.moment_date(@treatment.at)}</span>
        <small>{@treatment.signed_by}</small>
      }
    }
  </div>
}
