// One painted area, with all that has been tried on it.
import calls
import icons { Icon }
import widgets/menus
import ../../src/account
import ../../src/areas { NamedArea }
import ../../src/cleanings
import ../../src/methods
import ../../src/patches
import ../../src/running
import ../../src/treatments
import ../../src/trials { Trial }
import ./cleaning_table { CleaningTable }
import ./dialogs/dialogs
import ./ladder { Ladder }
import ./layout { Shell }
import ./patch_table { PatchTable }
import ./running_views { RunningList }
import ./treatment_views { EarlierTreatments, TreatmentCard, status_of }

view AreaScreen(area_id: Text) at "/areas/{area_id}" in Shell {
  live me = await Server.account.me()
  live area = await Server.areas.one(area_id)
  live area_patches = await Server.patches.in_area(area_id)
  live area_trials = await Server.trials.in_area(area_id)
  live signed = await Server.treatments.in_area(area_id)
  live area_cleanings = await Server.cleanings.in_area(area_id)
  live on_the_wall = await Server.running.list(area_id)

  // This is for the dialog that records a patch, which has to open with no connection too.
  live _methods = await Server.methods.list()
  live details = @area.details

  <title>"{@details.name} · Tassello"</title>
  <RunningList on_the_wall={@on_the_wall}/>
  <header>
    <hgroup>
      <nav class="trail" aria-label="You are in"><a href="/">{@details.painting}</a></nav>
      <h1>{@details.name}</h1>
      <p class="typed">
        {@details.pigment.label}
        if not @details.notes.is_blank() { " · {@details.notes}" }
      </p>
    </hgroup>
    <AreaMenu area={@area} has_patches={not @area_patches.is_empty()}/>
    <button class="primary" on.click={dialogs.open(:new_patch(area_id))}>
      <Icon name={icons.plus}/>
      "Record a patch"
    </button>
  </header>
  if @signed.first() is some(latest) {
    <TreatmentCard treatment={latest} may_revoke={@me.is_head}/>
    if status_of(latest) is :approved {
      <div class="row">
        <button on.click={dialogs.open(:start(latest))}>
          <Icon name={icons.timer}/>
          "Start a cleaning"
        </button>
      </div>
    }
  }
  if @area_patches.is_empty() {
    <div class="empty">
      <h2>"Nothing has been tried here yet"</h2>
      <p>"Start with a short application, and record the patch for the conservators to inspect."</p>
    </div>
  } else {
    for trial in @area_trials { <TrialCard area={@area} trial={trial}/> }
    if not @area_cleanings.is_empty() {
      <section>
        <h2>"Cleanings"</h2>
        <CleaningTable rows={@area_cleanings}/>
      </section>
    }
    <section>
      <h2>"Patches"</h2>
      <PatchTable rows={@area_patches}/>
    </section>
  }
  if @signed.size > 1 { <EarlierTreatments earlier={@signed[1..]}/> }
}

view TrialCard(area: NamedArea, trial: Trial) {
  <article class="card stack trial">
    <div class="row">
      <hgroup>
        <h2>{trial.method}</h2>
        <p class="summary">{ladder.summary(trial)}</p>
      </hgroup>
      <a
        class="button end"
        href="/areas/{area.id}/methods/{trial.method_id}"
        aria-label="See the evidence for {trial.method}"
      >
        "See the evidence"
      </a>
    </div>
    <Ladder area_id={area.id} trial={trial} pigment={area.details.pigment}/>
  </article>
}

view AreaMenu(area: NamedArea, has_patches: Bool) {
  live decision = calls.deciding_on(area)

  <menus.Menu class="ghost icon" aria-label="Change this area">
    view label() { <Icon name={icons.ellipsis}/> }
    <menus.MenuItem on.click={dialogs.open(:edit_area(area))}>"Edit area"</menus.MenuItem>
    if not has_patches {
      <menus.MenuItem on.click={dialogs.open(:remove_area(@decision.seen))}>
        "Remove area"
      </menus.MenuItem>
    }
  </menus.Menu>
}
