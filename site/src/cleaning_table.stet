// The table of an area's cleanings.
import fields
import extra/data_table
import ../../src/cleanings { ShownCleaning }
import ../../src/recalls { Doubt }
import ./times

// The table sorts by these fields.
data Line { cleaning: ShownCleaning, minutes: Int?, finished_at: Moment? }

Line is fields.Fields

pub view CleaningTable(rows: List<ShownCleaning>) {
  live lines = rows.map(cleaning => Line {
    cleaning,
    minutes: cleaning.finish?.minutes,
    finished_at: cleaning.finish?.at,
  })

  live columns = [
    data_table.column("cleaning.number", "Cleaning"),
    data_table.column("cleaning.place", "Place", cell_class: "wrap"),
    data_table.column("cleaning.method", "Method", cell_class: "wrap"),
    data_table.column("cleaning.signed_minutes", "Signed for"),
    data_table.column("minutes", "Left on for"),
    data_table.column("cleaning.started_at", "Started"),
    data_table.column("finished_at", "Finished"),
  ]
  live table = data_table.table(
    @lines,
    line => "{line.cleaning.number}",
    @columns,
    default_sort: "-cleaning.number",
  )

  <data_table.Table table={@table} label="Cleanings" class="cleanings">
    view cell(line, field) {
      cleaning = line.cleaning
      match field {
        "cleaning.number" => <a
          class="row-link"
          href="/areas/{cleaning.area_id}/cleanings/{cleaning.number}"
        >
          "Cleaning {cleaning.number}"
        </a>
        "cleaning.place" => <span>"{cleaning.place} " <DoubtBadge doubt={cleaning.doubt}/></span>
        "cleaning.signed_minutes" => "{cleaning.signed_minutes} min"
        "minutes" => <TimeLeftOn cleaning={cleaning}/>
        "cleaning.started_at" => <Stamp by={cleaning.started_by} at={cleaning.started_at}/>
        "finished_at" => if cleaning.finish is some(finish) {
          <Stamp by={finish.by} at={finish.at}/>
        }
        else => "{@table.cell_text(line, field)}"
      }
    }
  </data_table.Table>
  if rows.size > 25 { <data_table.Footer table={@table}/> }
}

pub view TimeLeftOn(cleaning: ShownCleaning) {
  <span class="left-on">
    match cleaning.finish?.minutes {
      none => "Running"
      some(0) => "Not applied"
      some(minutes) => {
        "{minutes} min"
        if minutes > cleaning.signed_minutes { " " <span class="badge warning">"Overran"</span> }
      }
    }
    if cleaning.finish?.is_corrected == true { " " <span class="badge">"Corrected"</span> }
  </span>
}

pub view DoubtBadge(doubt: Doubt?) {
  match doubt {
    some(:harm_reported) => <span class="badge danger doubt">"Harm reported"</span>
    some(:needs_checking) => <span class="badge warning doubt">"Needs checking"</span>
    none => {}
  }
}

pub view Stamp(by: Str, at: Moment) {
  <span class="stamp">"{by} " <small class="muted">{times.dated(at)}</small></span>
}
