// One patch, where conservators inspect it.
import icons { Icon }
import locale
import ../../src/account
import ../../src/areas
import ../../src/patches { ShownPatch }
import ../../src/photos
import ../../src/queue
import ../../src/ratings
import ../../src/reports
import ./dialogs/dialogs
import ./layout { Shell, Trail }
import ./photo_views { PhotoCard }
import ./rating_views { RatingList, RatingPicker }
import ./report_views { ReportButton, ReportList }
import ./retraction_views { RetractionNote }

view PatchScreen(area_id: Text, number: Int) at "/areas/{area_id}/patches/{number}" in Shell {
  live me = await Server.account.me()
  live area = await Server.areas.one(area_id)
  live patch = await Server.patches.one(area_id, number)
  live rated = await Server.ratings.of_patch(area_id, number)
  live filed = await Server.reports.of_patch(area_id, number)
  live may_strike_out = await Server.patches.may_strike_out(area_id, number)
  live taken = await Server.photos.of_patch(area_id, number)
  live next = await Server.queue.next(area_id, number)
  live may_rate = @me.may_inspect and @patch.struck_out is none
  live pigment = @area.details.pigment

  <title>"Patch {number} · {@area.details.name} · Tassello"</title>
  <header>
    <hgroup>
      <Trail area={@area}/>
      <h1>"Patch {number}"</h1>
      <p>"{@patch.method}, for {@patch.minutes} min"</p>
    </hgroup>
    if @may_strike_out {
      <button class="ghost" on.click={dialogs.open(:strike_out(@patch))}>"Strike out"</button>
    }
  </header>
  if @patch.struck_out is some(struck_out) {
    <div class="alert warning struck-out">
      <RetractionNote done="Struck out" retraction={struck_out}/>
      <p>"Its ratings don't count. Any report of harm still does."</p>
    </div>
  }
  <div class="with-aside">
    <div class="stack">
      <section class="card stack">
        <h2>"Cleanliness"</h2>
        if @may_rate {
          <RatingPicker patch={@patch} pigment={@pigment} mine={@rated.mine}/>
        }
        <RatingList
          given={@rated.all}
          pigment={@pigment}
          is_folded={@may_rate and @rated.mine is none}
        />
      </section>
      <section class="card stack">
        <div class="row">
          <h2>"Harm to the paint"</h2>
          if @me.may_inspect {
            <ReportButton on.click={dialogs.open(:report_patch(@patch))}/>
          }
        </div>
        <ReportList filed={@filed}/>
      </section>
      if @me.may_inspect { <Onward area_id={area_id} next={@next}/> }
    </div>
    <aside class="stack">
      <Facts patch={@patch}/>
      <PhotoCard patch={@patch} taken={@taken}/>
    </aside>
  </div>
}

view Onward(area_id: Text, next: Int?) {
  <div class="row">
    if next is some(number) {
      <a class="button end" href="/areas/{area_id}/patches/{number}">
        "On to patch {number}" <Icon name={icons.arrow_right}/>
      </a>
    } else {
      <a class="button end" href="/inspect">"Back to my round"</a>
    }
  </div>
}

view Facts(patch: ShownPatch) {
  <dl class="card facts">
    <dt>"Method"</dt>
    <dd><a href="/areas/{patch.area_id}/methods/{patch.method_id}">{patch.method}</a></dd>
    <dt>"Left on for"</dt>
    <dd>"{patch.minutes} min"</dd>
    <dt>"Applied"</dt>
    <dd>{locale.date(patch.applied_on)}</dd>
    <dt>"Recorded by"</dt>
    <dd>{patch.recorded_by}</dd>
    if not patch.note.is_blank() {
      <dt>"Note"</dt>
      <dd class="typed">{patch.note}</dd>
    }
  </dl>
}
