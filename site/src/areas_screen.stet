// The first screen, which has every painted area and how far it has come.
import icons { Icon }
import ../../share/pigments { Pigment }
import ../../src/overview { Painting, Progress }
import ../../src/running
import ../../src/trials { Trial }
import ./dialogs/dialogs
import ./ladder
import ./layout { Shell }
import ./running_views { RunningList }
import ./swatch { Swatch }
import ./treatment_views { Caution, status_of }

table ShownStage | label: Str      | tone: Literal {
  untested       | "Not tested"    | "neutral"
  testing        | "Being tested"  | "neutral"
  ready          | "Ready to sign" | "primary"
  approved       | "Approved"      | "success"
  unconfirmed    | "Not confirmed" | "warning"
  halted         | "Halted"        | "danger"
}

fn stage_of(progress: Progress) -> ShownStage {
  match progress.stage {
    :untested => :untested
    :testing => :testing
    :ready => :ready
    :approved if progress.treatment.map(it => status_of(it)) == :approved => :approved
    :approved => :unconfirmed
    :halted => :halted
  }
}

view AreasScreen() at "/" in Shell {
  live paintings = await Server.overview.paintings()
  live on_the_wall = await Server.running.list(none)
  live everything = @paintings.flat_map(painting => painting.areas)

  // A new area is most likely in the same painting as the last. Later ids sort after earlier ones.
  live latest_painting = @everything.max_by(it => it.area.id[..])?.area.details.painting

  <title>"Areas · Tassello"</title>
  <RunningList on_the_wall={@on_the_wall}/>
  <header>
    <hgroup>
      <h1>"Painted areas"</h1>
      <p>"For each one, the shortest cleaning that works and does no harm."</p>
    </hgroup>
    <button class="primary" on.click={dialogs.open(:new_area(@latest_painting))}>
      <Icon name={icons.plus}/>
      "Add an area"
    </button>
  </header>
  if @paintings.is_empty() {
    <div class="empty">
      <Icon name={icons.frame}/>
      <h2>"No areas yet"</h2>
      <p>"Add each part of the painting that needs its own tests, such as a blue robe or a sky."</p>
    </div>
  } else {
    <Totals everything={@everything}/>
  }
  for painting in @paintings { <PaintingSection painting={painting}/> }
}

view Totals(everything: List<Progress>) {
  <dl class="stats totals">
    for stage in ShownStage.all {
      count = everything.count(progress => stage_of(progress) == stage)
      if stage is :unconfirmed and count == 0 { continue }
      <div class.unconfirmed={stage is :unconfirmed}>
        <dt>{stage.label}</dt>
        <dd class.danger={stage is :halted and count > 0}>"{count}"</dd>
      </div>
    }
  </dl>
}

view PaintingSection(painting: Painting) {
  <section>
    <h2>{painting.name}</h2>
    <div class="cards">
      for progress in painting.areas key progress.area.id { <AreaCard progress={progress}/> }
    </div>
  </section>
}

view AreaCard(progress: Progress) {
  live details = progress.area.details
  live stage = stage_of(progress)

  <article class="card area-card" style.border-top-color={@details.pigment.color}>
    <header>
      <hgroup>
        <h3><a href="/areas/{progress.area.id}">{@details.name}</a></h3>
        <p>{@details.pigment.label}</p>
      </hgroup>
      <span class="badge {@stage.tone}" class.unconfirmed={@stage is :unconfirmed}>
        {@stage.label}
      </span>
    </header>
    if not progress.to_check.is_empty() {
      <p class="alert warning to-check">
        "{progress.to_check.size.with_noun("cleaning needs", "cleanings need")} checking"
      </p>
    }
    if progress.tried.is_empty() { <p class="muted">"No patches yet."</p> }
    for trial in progress.tried { <TrialLine trial={trial} pigment={@details.pigment}/> }
    if progress.treatment is some(latest) {
      status = status_of(latest)
      <footer class="treatment {status.name}">
        <span class="standing">{status.label}</span>
        <span>"{latest.method}, for {latest.minutes} min"</span>
        <Caution treatment={latest}/>
      </footer>
    }
  </article>
}

// The ladder in small.
view TrialLine(trial: Trial, pigment: Pigment) {
  <div class="trial-line">
    <span>{trial.method}</span>
    if trial.finding is some(minutes) {
      <strong>"{minutes} min"</strong>
    } else if trial.ruled_out_from is some(minutes) {
      <span class="danger">"Harm from {minutes} min"</span>
    } else {
      <span class="muted">"No finding yet"</span>
    }
    <div class="chips">
      for step in trial.steps {
        <span
          class="sample {step.verdict.name}"
          data-tip="{step.minutes} min: {ladder.verdict_label(step.verdict)}"
        >
          <Swatch pigment={pigment} dirt_left={step.dirt_left}/>
        </span>
      }
    </div>
  </div>
}
