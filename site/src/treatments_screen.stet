// The sheet that restorers work from, which has each area's latest treatment.
import fields
import icons { Icon }
import locale
import extra/data_table
import ../../src/treatments { SheetRow, Treatment }
import ./layout { Shell }
import ./treatment_views { Caution, Status, status_of }

// The table searches and sorts by these fields, so they have the status that the row shows.
data Line { painting: Text, area: Text, treatment: Treatment, status: Status }

Line is fields.Fields

view TreatmentsScreen() at "/treatments" in Shell {
  live rows = await Server.treatments.sheet()

  <title>"Treatments · Tassello"</title>
  <header>
    <hgroup>
      <h1>"Treatments"</h1>
      <p>
        "What may be used on each area. A report of harm can halt one at any time, so look here before you start."
      </p>
    </hgroup>
  </header>
  if @rows.is_empty() {
    <div class="empty">
      <Icon name={icons.signature}/>
      <h2>"Nothing has been signed off yet"</h2>
      <p>"The head conservator signs off each area's treatment from its evidence."</p>
    </div>
  } else {
    <Sheet rows={@rows}/>
  }
}

view Sheet(rows: List<SheetRow>) {
  live lines = rows.map(row => Line {
    painting: row.painting,
    area: row.area,
    treatment: row.treatment,
    status: status_of(row.treatment),
  })

  live statuses = Status.all.map(it => data_table.FilterOption { value: it.name, label: it.label })

  live columns = [
    data_table.column("area", "Area", cell_class: "wrap", also_shows: ["painting"]),
    data_table.column("status", "Status", options: @statuses, cell_class: "wrap"),
    data_table.column("treatment.method", "Method", cell_class: "wrap", also_shows: [
      "treatment.recipe", "treatment.instructions",
    ]),
    data_table.column("treatment.minutes", "Minutes"),
    data_table.column("treatment.at", "Signed", also_shows: ["treatment.signed_by"]),
  ]
  live table = data_table.table(@lines, row => row.treatment.area_id, @columns)

  <data_table.Search table={@table}/>
  <data_table.Table table={@table} label="Treatments" class="sheet">
    view cell(row, field) { <SheetCell row={row} field={field}/> }
  </data_table.Table>
  if rows.size > 25 { <data_table.Footer table={@table}/> }
}

view SheetCell(row: Line, field: Str) {
  live treatment = row.treatment
  live is_readable = row.status.is_readable

  <div class="lines">
    match field {
      "area" => {
        <a class="row-link" href="/areas/{@treatment.area_id}">{row.area}</a>
        <small>{row.painting}</small>
      }
      "status" => {
        <strong class="standing {row.status.name}">{row.status.label}</strong>
        <Caution treatment={@treatment}/>
      }
      "treatment.method" => {
        <span class.crossed-out={not @is_readable}>{@treatment.method}</span>
        if @is_readable {
          <small class="typed">{@treatment.recipe}</small>
          <span class="typed">{@treatment.instructions}</span>
        }
      }
      "treatment.minutes" => <strong class.crossed-out={not @is_readable}>
        "{@treatment.minutes}"
      </strong>
      else => {
        <span>{locale.moment_date(@treatment.at)}</span>
        <small>{@treatment.signed_by}</small>
      }
    }
  </div>
}
