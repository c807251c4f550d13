// One cleaning, where a conservator reports harm on it, or records that there's none.
import calls { Seen }
import icons { Icon }
import ../../src/account
import ../../src/areas
import ../../src/cleanings { ShownCleaning }
import ../../src/inspections { Inspection }
import ../../src/recalls
import ../../src/running
import ./cleaning_table { DoubtBadge, Stamp, TimeLeftOn }
import ./correction_views { CorrectButton, FigureList }
import ./dialogs
import ./layout { Shell, Trail }
import ./openings
import ./report_views { ReportButton, ReportList }
import ./running_views { RunningList }
import ./times

// The button stays busy this long after a stopped press, so that a double one doesn't get through.
const double_press = 500ms

view CleaningScreen(area_id: Text, number: Int) at "/areas/{area_id}/cleanings/{number}" in Shell {
  live me = await Server.account.me()
  live area = await Server.areas.one(area_id)
  live inspection = await Server.inspections.of_cleaning(area_id, number)
  live on_the_wall = await Server.running.list(area_id)
  live cleaning = @inspection.cleaning

  // The reports that were drawn when the screen was opened, and any that have stopped a press.
  var read = openings.resumed<List<Int>>("{area_id}/cleanings/{number}") else to_check(@inspection)

  task remember {
    restart on @read

    openings.remember("{area_id}/cleanings/{number}", edit @read, [])
  }

  <title>"Cleaning {number} · {@area.details.name} · Tassello"</title>
  <RunningList on_the_wall={@on_the_wall.filter(it => it.cleaning.number == number)}/>
  <header>
    <hgroup>
      <Trail area={@area}/>
      <h1>"Cleaning {number}"</h1>
      <p>"{@cleaning.place} " <DoubtBadge doubt={@cleaning.doubt}/></p>
    </hgroup>
  </header>
  <div class="with-aside">
    <div class="stack">
      if @cleaning.doubt == :needs_checking {
        <Recall inspection={@inspection} may_check={@me.may_inspect} read={edit @read}/>
      }
      <section class="card stack harm">
        <div class="row">
          <h2>"Harm to the paint"</h2>
          if @me.may_inspect and @cleaning.finish is some(finish) and finish.minutes > 0 {
            <ReportButton on.click={dialogs.open(:report_cleaning(@cleaning, finish.minutes))}/>
          }
        </div>
        <ReportList filed={@inspection.filed}/>
        if not @inspection.checks.is_empty() {
          <ul class="list checks">
            for made in @inspection.checks {
              <li>
                <div>
                  <span>"Checked, no harm"</span><small>"{made.by} · {times.dated(made.at)}"</small>
                </div>
              </li>
            }
          </ul>
        }
      </section>
      if @me.may_inspect {
        <div class="row"><a class="button end" href="/inspect">"Back to my round"</a></div>
      }
    </div>
    <aside class="stack">
      <Facts cleaning={@cleaning}/>
      <CorrectButton inspection={@inspection}/>
      if @inspection.figures.size > 1 {
        <section class="card stack">
          <h2>"Corrections"</h2>
          <FigureList figures={@inspection.figures}/>
        </section>
      }
    </aside>
  </div>
}

// Gives the numbers of the reports that are drawn as recalling the cleaning.
fn to_check(inspection: Inspection) -> List<Int> {
  if inspection.cleaning.doubt != :needs_checking { return [] }
  inspection.recalled_by.map(report => report.number)
}

// A check covers the reports that are drawn here, which may have changed while its author was
// looking at the wall. If so, their next press is stopped.
view Recall(inspection: Inspection, may_check: Bool, edit read: List<Int>) {
  live cleaning = inspection.cleaning
  live drawn = to_check(inspection)
  live unread = @drawn.filter(number => not @read.has(number))
  var at_last_stop = @drawn
  var has_changed = false
  var stopped_for: List<Int>? = none
  var covered: List<Int>? = none

  task notice_changes {
    run while @drawn != @at_last_stop

    @has_changed = true
  }

  fn check() {
    (shown, new) = (copy @drawn, copy @unread)
    if @has_changed or not new.is_empty() {
      @at_last_stop = shown
      @has_changed = false
      @read.extend(new)
      @stopped_for = new
      await sleep(double_press)
      return
    }

    @stopped_for = none

    // allow(unchecked-edit): Any change has stopped a press above.
    await Server.recalls.check(@cleaning.area_id, @cleaning.number, Seen.of(shown))
    @covered = shown
  }

  <section class="card stack recall">
    <h2>"Why it needs checking"</h2>
    <p>
      "{@cleaning.method} has been reported to harm this area in no more time than it had here."
    </p>
    if @covered is some(covered) and inspection.recalled_by.any(it => not covered.has(it.number)) {
      <p class="alert warning" role="alert">
        "Your check is saved, but more harm has been reported, which it doesn't cover."
      </p>
    }
    <ReportList
      filed={inspection.recalled_by}
      new={if may_check { @unread + (@stopped_for else []) } else { [] }}
    />
    if @stopped_for is some(new) {
      <p class="alert warning" role="alert">
        if new.is_empty() {
          "Not saved: the reports have changed. Read them, and press again if you still see no harm."
        } else {
          "Not saved: there's a new report to read. Press again if you still see no harm."
        }
      </p>
    }
    if may_check {
      <div class="row">
        <span class="muted">"If you see harm here too, report it below."</span>
        <button class="end" on.click={await check()}>
          <Icon name={icons.check}/>
          "Checked, no harm"
        </button>
      </div>
    }
  </section>
}

view Facts(cleaning: ShownCleaning) {
  <dl class="card facts">
    <dt>"Method"</dt>
    <dd><a href="/areas/{cleaning.area_id}/methods/{cleaning.method_id}">{cleaning.method}</a></dd>
    <dt>"Signed for"</dt>
    <dd>"{cleaning.signed_minutes} min"</dd>
    <dt>"Left on for"</dt>
    <dd><TimeLeftOn cleaning={cleaning}/></dd>
    <dt>"Started"</dt>
    <dd><Stamp by={cleaning.started_by} at={cleaning.started_at}/></dd>
    if cleaning.finish is some(finish) {
      <dt>"Finished"</dt>
      <dd><Stamp by={finish.by} at={finish.at}/></dd>
    }
  </dl>
}
