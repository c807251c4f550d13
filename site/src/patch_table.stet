// The table of an area's patches.
import locale
import extra/data_table
import ../../src/patches { ShownPatch }

pub view PatchTable(rows: List<ShownPatch>) {
  live columns = [
    data_table.column("number", "Patch"),
    data_table.column("method", "Method", cell_class: "wrap"),
    data_table.column("minutes", "Minutes"),
    data_table.column("clean_ratings", "Clean enough"),
    data_table.column("standing_reports", "Harm"),
    data_table.column("applied_on", "Applied"),
    data_table.column("recorded_by", "Recorded by"),
  ]
  live table = data_table.table(rows, patch => "{patch.number}", @columns, default_sort: "-number")

  <data_table.Table table={@table} label="Patches" class="patches">
    view cell(patch, field) {
      match field {
        "number" => <PatchLink patch={patch}/>
        "clean_ratings" => <RatingCount patch={patch}/>
        "standing_reports" => <HarmCount patch={patch}/>
        "applied_on" => "{locale.date(patch.applied_on)}"
        else => "{@table.cell_text(patch, field)}"
      }
    }
  </data_table.Table>
  if rows.size > 25 { <data_table.Footer table={@table}/> }
}

pub view PatchLink(patch: ShownPatch) {
  <a class="row-link" href="/areas/{patch.area_id}/patches/{patch.number}">
    "Patch {patch.number}"
  </a>
  if patch.struck_out is not none { <small class="struck">"Struck out"</small> }
}

view RatingCount(patch: ShownPatch) {
  <span class="tally" class.muted={patch.ratings == 0}>
    if patch.ratings == 0 { "Not rated" } else { "{patch.clean_ratings} of {patch.ratings}" }
  </span>
}

pub view HarmCount(patch: ShownPatch) {
  if patch.standing_reports > 0 {
    <span class="badge danger">{patch.standing_reports.with_noun("report", "reports")}</span>
  } else {
    <span class="muted">"None"</span>
  }
}
