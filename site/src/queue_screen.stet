// A conservator's round: the patches that they have yet to rate.
import icons { Icon }
import locale
import ../../src/queue { Stop }
import ./layout { Shell }

view QueueScreen() at "/inspect" in Shell {
  live stops = await Server.queue.mine()

  <title>"To inspect · Tassello"</title>
  <header>
    <hgroup><h1>"To inspect"</h1><p>"The patches that you haven't rated, area by area."</p></hgroup>
  </header>
  if @stops.is_empty() {
    <div class="empty">
      <Icon name={icons.scan_eye}/>
      <h2>"Nothing is waiting for you"</h2>
      <p>"New patches appear here for conservators as soon as they're recorded."</p>
    </div>
  }
  for stop in @stops key stop.area.id { <StopCard stop={stop}/> }
}

view StopCard(stop: Stop) {
  live details = stop.area.details

  <article class="card stack stop" style.border-inline-start-color={@details.pigment.color}>
    <hgroup><h2>{@details.name}</h2><p>{@details.painting}</p></hgroup>
    <ul class="list">
      for patch in stop.patches {
        <li>
          <div>
            <span>"Patch {patch.number}: {patch.method}, for {patch.minutes} min"</span>
            <small>"Applied {locale.date(patch.applied_on)} · {patch.recorded_by}"</small>
          </div>
          <a
            class="button"
            href="/areas/{patch.area_id}/patches/{patch.number}"
            aria-label="Inspect patch {patch.number} of {@details.name}"
          >
            "Inspect"
          </a>
        </li>
      }
    </ul>
  </article>
}
