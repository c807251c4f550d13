// The table of an area's patches.
import locale
import extra/data_table
import ../../src/patches { ShownPatch }

pub view PatchTable(rows: List<ShownPatch>) {
  live columns = [
    data_table.column("number", "Patch", width: 90),
    data_table.column("method", "Method", cell_class: "wrap"),
    data_table.column("minutes", "Minutes"),
    data_table.column("applied_on", "Applied"),
    data_table.column("recorded_by", "Recorded by"),
  ]
  live table = data_table.table(rows, patch => "{patch.number}", @columns, default_sort: "-number")

  <data_table.Table table={@table} label="Patches" class="patches">
    view cell(patch, field) {
      match field {
        "number" => "Patch {patch.number}"
        "applied_on" => "{locale.date(patch.applied_on)}"
        else => "{@table.cell_text(patch, field)}"
      }
    }
  </data_table.Table>
  if rows.size > 25 { <data_table.Footer table={@table}/> }
}
