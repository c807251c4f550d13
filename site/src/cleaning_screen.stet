// One cleaning, where a conservator reports harm on it, or records that there's none.
import ../../src/account
import ../../src/areas
import ../../src/cleanings { ShownCleaning }
import ../../src/inspections
import ../../src/running
import ./cleaning_table { DoubtBadge, Stamp, TimeLeftOn }
import ./correction_views { CorrectButton, FigureList }
import ./dialogs/dialogs
import ./layout { Shell, Trail }
import ./openings
import ./recall_panel { RecallPanel }
import ./report_views { ReportButton, ReportList }
import ./running_views { RunningList }
import ./times

view CleaningScreen(area_id: Text, number: Int) at "/areas/{area_id}/cleanings/{number}" in Shell {
  live me = await Server.account.me()
  live area = await Server.areas.one(area_id)
  live inspection = await Server.inspections.of_cleaning(area_id, number)
  live on_the_wall = await Server.running.list(area_id)
  live cleaning = @inspection.cleaning

  // This is here, and not in the panel, since it has to last while the cleaning needs no check.
  live opened =
    openings.opening("{area_id}/cleanings/{number}", recall_panel.listed(@inspection), _ => [])

  <title>"Cleaning {number} · {@area.details.name} · Tassello"</title>
  <RunningList on_the_wall={@on_the_wall.filter(it => it.cleaning.number == number)}/>
  <header>
    <hgroup>
      <Trail area={@area}/>
      <h1>"Cleaning {number}"</h1>
      <p>"{@cleaning.place} " <DoubtBadge doubt={@cleaning.doubt}/></p>
    </hgroup>
  </header>
  <div class="with-aside">
    <div class="stack">
      if @cleaning.doubt == :needs_checking {
        <RecallPanel inspection={@inspection} may_check={@me.may_inspect} opened={@opened}/>
      }
      <section class="card stack harm">
        <div class="row">
          <h2>"Harm to the paint"</h2>
          if @me.may_inspect and @cleaning.finish is some(finish) and finish.minutes > 0 {
            <ReportButton on.click={dialogs.open(:report_cleaning(@cleaning, finish.minutes))}/>
          }
        </div>
        <ReportList filed={@inspection.filed}/>
        if not @inspection.checks.is_empty() {
          <ul class="list checks">
            for made in @inspection.checks {
              <li>
                <div>
                  <span>"Checked, no harm"</span><small>"{made.by} · {times.dated(made.at)}"</small>
                </div>
              </li>
            }
          </ul>
        }
      </section>
      if @me.may_inspect {
        <div class="row"><a class="button end" href="/inspect">"Back to my round"</a></div>
      }
    </div>
    <aside class="stack">
      <Facts cleaning={@cleaning}/>
      <CorrectButton inspection={@inspection}/>
      if @inspection.figures.size > 1 {
        <section class="card stack">
          <h2>"Corrections"</h2>
          <FigureList figures={@inspection.figures}/>
        </section>
      }
    </aside>
  </div>
}

view Facts(cleaning: ShownCleaning) {
  <dl class="card facts">
    <dt>"Method"</dt>
    <dd><a href="/areas/{cleaning.area_id}/methods/{cleaning.method_id}">{cleaning.method}</a></dd>
    <dt>"Signed for"</dt>
    <dd>"{cleaning.signed_minutes} min"</dd>
    <dt>"Left on for"</dt>
    <dd><TimeLeftOn cleaning={cleaning}/></dd>
    <dt>"Started"</dt>
    <dd><Stamp by={cleaning.started_by} at={cleaning.started_at}/></dd>
    if cleaning.finish is some(finish) {
      <dt>"Finished"</dt>
      <dd><Stamp by={finish.by} at={finish.at}/></dd>
    }
  </dl>
}
