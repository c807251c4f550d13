// All the evidence for one method on one area.
import extra/data_table
import ../../src/account
import ../../src/review { RatedPatch }
import ../../src/sign_offs { Basis }
import ./ladder { Ladder }
import ./layout { Shell, Trail }
import ./openings
import ./patch_table { HarmCount, PatchLink }
import ./rating_views { RatingBadge }
import ./report_views { ReportList }
import ./sign_off_panel { SignOffPanel }
import ./treatment_views { TreatmentCard }

view EvidenceScreen(
  area_id: Text,
  method_id: Text,
) at "/areas/{area_id}/methods/{method_id}" in Shell {
  live me = await Server.account.me()
  live dossier = await Server.review.dossier(area_id, method_id)
  live area = @dossier.area
  live trial = @dossier.trial
  live opened = openings.opening("{area_id}/{method_id}", @dossier.basis, basis => Basis {
    ..basis,
    reports: 0,
  })

  // Only a sign-off can be too late for a report, so nobody else is told of these.
  live late = @dossier.filed.filter(report => @me.is_head and report.number > @opened.seen.reports)

  <title>"{@trial.method} · {@area.details.name} · Tassello"</title>
  <header>
    <hgroup>
      <Trail area={@area}/>
      <h1>{@trial.method}</h1>
      <p class="typed">{@dossier.recipe}</p>
    </hgroup>
  </header>
  <div class="with-aside">
    <div class="stack">
      <section class="card stack">
        <hgroup>
          <h2>"What the patches show"</h2><p class="summary">{ladder.summary(@trial)}</p>
        </hgroup>
        <Ladder area_id={area_id} trial={@trial} pigment={@area.details.pigment}/>
      </section>
      <section class="card stack">
        <h2>"Reports of harm"</h2>
        <ReportList filed={@dossier.filed} new={@late.map(report => report.number)}/>
      </section>
      <section class="card stack">
        <h2>"Every rating"</h2>
        <RatingGrid rated={@dossier.rated}/>
      </section>
    </div>
    <aside class="stack">
      if @dossier.treatment is some(latest) {
        <TreatmentCard treatment={latest} may_revoke={@me.is_head} shows_recipe={false}/>
      }
      if @me.is_head {
        <SignOffPanel dossier={@dossier} opened={@opened} late={@late}/>
      } else if @dossier.treatment is none {
        <p class="card muted">
          "The head conservator hasn't signed off a treatment for this area yet."
        </p>
      }
    </aside>
  </div>
}

// It has a row for each patch, and a column for each inspector, whose field is their id.
view RatingGrid(rated: List<RatedPatch>) {
  live table = data_table.table(
    rated,
    row => "{row.patch.number}",
    grid_columns(rated),
    default_sort: "patch.minutes",
    is_paged: false,
  )

  <data_table.Table table={@table} label="Every rating" class="rating-grid pin-first" cards={false}>
    view cell(row, field) {
      match field {
        "patch.number" => <PatchLink patch={row.patch}/>
        "patch.minutes" => "{row.patch.minutes}"
        "patch.standing_reports" => <HarmCount patch={row.patch}/>
        else => if row.given.first_where(it => it.inspector_id == field) is some(rating) {
          <RatingBadge level={rating.cleanliness}/>
        } else {
          <span class="muted">"Not rated"</span>
        }
      }
    }
  </data_table.Table>
}

fn grid_columns(rated: [RatedPatch]) -> List<data_table.Column> {
  given = rated.flat_map(row => row.given).sorted_by(rating => rating.inspector[..])
  inspectors = Map.of(given, rating => (rating.inspector_id, rating.inspector))
  [
    data_table.column("patch.number", "Patch", width: 84),
    data_table.column("patch.minutes", "Minutes", width: 96),
    data_table.column("patch.standing_reports", "Harm", width: 100),
  ] + inspectors.map((id, name) => data_table.column(id, name, width: 128, has_data: false))
}
