// One patch, where conservators inspect it.
import locale
import ../../src/account
import ../../src/areas
import ../../src/patches { ShownPatch }
import ../../src/ratings
import ../../src/reports
import ./layout { Shell, Trail }
import ./rating_views { RatingList, RatingPicker }
import ./report_views { ReportButton, ReportList }

view PatchScreen(area_id: Text, number: Int) at "/areas/{area_id}/patches/{number}" in Shell {
  live me = await Server.account.me()
  live area = await Server.areas.one(area_id)
  live patch = await Server.patches.one(area_id, number)
  live rated = await Server.ratings.of_patch(area_id, number)
  live filed = await Server.reports.of_patch(area_id, number)
  live pigment = @area.details.pigment

  <title>"Patch {number} · {@area.details.name} · Tassello"</title>
  <header>
    <hgroup>
      <Trail area={@area}/>
      <h1>"Patch {number}"</h1>
      <p>"{@patch.method}, for {@patch.minutes} min"</p>
    </hgroup>
  </header>
  <div class="with-aside">
    <div class="stack">
      <section class="card stack">
        <h2>"Cleanliness"</h2>
        if @me.may_inspect {
          <RatingPicker patch={@patch} pigment={@pigment} mine={@rated.mine}/>
        }
        <RatingList
          given={@rated.all}
          pigment={@pigment}
          is_folded={@me.may_inspect and @rated.mine is none}
        />
      </section>
      <section class="card stack">
        <div class="row">
          <h2>"Harm to the paint"</h2>
          if @me.may_inspect { <ReportButton patch={@patch}/> }
        </div>
        <ReportList filed={@filed}/>
      </section>
    </div>
    <aside class="stack"><Facts patch={@patch}/></aside>
  </div>
}

view Facts(patch: ShownPatch) {
  <dl class="card facts">
    <dt>"Method"</dt>
    <dd>{patch.method}</dd>
    <dt>"Left on for"</dt>
    <dd>"{patch.minutes} min"</dd>
    <dt>"Applied"</dt>
    <dd>{locale.date(patch.applied_on)}</dd>
    <dt>"Recorded by"</dt>
    <dd>{patch.recorded_by}</dd>
    if not patch.note.is_blank() {
      <dt>"Note"</dt>
      <dd class="typed">{patch.note}</dd>
    }
  </dl>
}
