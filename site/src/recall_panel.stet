// Where a conservator reads why a cleaning needs checking, and records that it shows no harm.
//
// A check covers the reports that are listed here, which may change while its author is looking at
// the wall. So two rules can stop a press, and each stops it once.
import calls { Seen }
import icons { Icon }
import ../../src/inspections { Inspection }
import ../../src/recalls
import ./openings { opening }
import ./report_views { ReportList }

type Stop =
  // These reports have been listed since the screen was opened. That outlasts Back and a reload.
  | new_reports(numbers: List<Int>)
  // The list has changed in some other way while it was drawn, as by a withdrawal.
  | changed_list

// The button stays busy this long after a stopped press, so that a double one doesn't get through.
const double_press = 500ms

// Gives the numbers of the reports that are drawn as recalling the cleaning.
pub fn listed(inspection: Inspection) -> List<Int> {
  if inspection.cleaning.doubt != :needs_checking { return [] }
  inspection.recalled_by.map(report => report.number)
}

// `opened.seen` has the reports that were listed when the screen was opened, and any that have
// stopped a press.
pub view RecallPanel(inspection: Inspection, may_check: Bool, opened: opening<List<Int>>) {
  live cleaning = inspection.cleaning
  live drawn = listed(inspection)
  live unseen = @drawn.filter(number => not opened.seen.has(number))
  live list = watched(@drawn)

  live next_stop: Stop? = if not @unseen.is_empty() {
    :new_reports(@unseen)
  } else if @list.has_changed {
    :changed_list
  } else {
    none
  }

  // These two only say what to show: why the last press was stopped, and what the last check that
  // was saved covered.
  var last_stop: Stop? = none
  var covered: List<Int>? = none

  // A report keeps its mark after it has stopped a press, so that it can be found and read.
  live marked = if @last_stop is some(:new_reports(numbers)) { @unseen + numbers } else { @unseen }

  fn press() {
    @last_stop = @next_stop
    if @last_stop is none { return await save_check(copy @drawn) }

    opened.mark_seen(opened.seen + @unseen)
    @list.reset()
    await sleep(double_press)
  }

  fn save_check(shown: List<Int>) {
    // allow(unchecked-edit): Any change has stopped a press.
    await Server.recalls.check(@cleaning.area_id, @cleaning.number, Seen.of(shown))
    @covered = shown
  }

  <section class="card stack recall">
    <h2>"Why it needs checking"</h2>
    <p>
      "{@cleaning.method} has been reported to harm this area in no more time than it had here."
    </p>
    if @covered is some(covered) and inspection.recalled_by.any(it => not covered.has(it.number)) {
      <p class="alert warning" role="alert">
        "Your check is saved, but more harm has been reported, which it doesn't cover."
      </p>
    }
    <ReportList filed={inspection.recalled_by} new={if may_check { @marked } else { [] }}/>
    if @last_stop is some(stop) {
      <p class="alert warning" role="alert">{message_for(stop)}</p>
    }
    if may_check {
      <div class="row">
        <span class="muted">"If you see harm here too, report it below."</span>
        <button class="end" on.click={await press()}>
          <Icon name={icons.check}/>
          "Checked, no harm"
        </button>
      </div>
    }
  </section>
}

table message_for(stop: Stop) -> Str {
  :new_reports(_) => "Not saved: there's a new report to read. Press again if you still see no harm."
  :changed_list   => "Not saved: the reports have changed. Read them, and press again if you still see no harm."
}

// Notices any change to `numbers` since it appeared or was reset, even one that has been undone.
helper watched(numbers: List<Int>) {
  var at_reset = numbers
  pub var has_changed = false

  task notice {
    run while numbers != @at_reset

    @has_changed = true
  }

  pub fn reset() {
    @at_reset = numbers
    @has_changed = false
  }
}
