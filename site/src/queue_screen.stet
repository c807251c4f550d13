// A conservator's round: the cleanings to check, and then the patches that they have yet to rate.
import icons { Icon }
import locale
import ../../src/queue { Recall, Stop }
import ./cleaning_table { DoubtBadge, TimeLeftOn }
import ./layout { Shell }

view QueueScreen() at "/inspect" in Shell {
  live recalled = await Server.queue.recalled()
  live stops = await Server.queue.mine()

  <title>"To inspect · Tassello"</title>
  <header>
    <hgroup>
      <h1>"To inspect"</h1>
      <p>"Any cleanings that need checking, and then the patches that you haven't rated."</p>
    </hgroup>
  </header>
  if @recalled.is_empty() and @stops.is_empty() {
    <div class="empty">
      <Icon name={icons.scan_eye}/>
      <h2>"Nothing is waiting for you"</h2>
      <p>"New patches appear here for conservators as soon as they're recorded."</p>
    </div>
  }
  for recall in @recalled key recall.area.id { <RecallCard recall={recall}/> }
  for stop in @stops key stop.area.id { <StopCard stop={stop}/> }
}

view RecallCard(recall: Recall) {
  live details = recall.area.details

  <article class="card stack stop" style.border-inline-start-color={@details.pigment.color}>
    <hgroup><h2>{@details.name}</h2><p>{@details.painting}</p></hgroup>
    <ul class="list">
      for cleaning in recall.cleanings {
        <li>
          <div>
            <span>
              "Cleaning {cleaning.number}: {cleaning.place} " <DoubtBadge doubt={cleaning.doubt}/>
            </span>
            <small>"{cleaning.method}, for " <TimeLeftOn cleaning={cleaning}/></small>
          </div>
          <a
            class="button"
            href="/areas/{cleaning.area_id}/cleanings/{cleaning.number}"
            aria-label="Check cleaning {cleaning.number} of {@details.name}"
          >
            "Check"
          </a>
        </li>
      }
    </ul>
  </article>
}

view StopCard(stop: Stop) {
  live details = stop.area.details

  <article class="card stack stop" style.border-inline-start-color={@details.pigment.color}>
    <hgroup><h2>{@details.name}</h2><p>{@details.painting}</p></hgroup>
    <ul class="list">
      for patch in stop.patches {
        <li>
          <div>
            <span>"Patch {patch.number}: {patch.method}, for {patch.minutes} min"</span>
            <small>"Applied {locale.date(patch.applied_on)} · {patch.recorded_by}"</small>
          </div>
          <a
            class="button"
            href="/areas/{patch.area_id}/patches/{patch.number}"
            aria-label="Inspect patch {patch.number} of {@details.name}"
          >
            "Inspect"
          </a>
        </li>
      }
    </ul>
  </article>
}
