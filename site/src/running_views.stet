// The cleanings that are still on the wall, and when to take them off.
import locale
import ../../src/running { Running }
import ./alarm { AlarmOnScreen, reason_to_stop }
import ./clocks
import ./dialogs/dialogs
import ./times

pub view RunningList(on_the_wall: List<Running>) {
  live in_order = on_the_wall.sorted_by(it => (reason_to_stop(it) is none, it.due_at))

  <AlarmOnScreen on_the_wall={on_the_wall}/>
  if not on_the_wall.is_empty() {
    <ul class="running" aria-label="Running cleanings">
      for it in @in_order key (it.cleaning.area_id, it.cleaning.number) {
        <RunningItem it={it}/>
      }
    </ul>
  }
}

view RunningItem(it: Running) {
  live cleaning = it.cleaning
  live reason = reason_to_stop(it)
  live today = locale.local_date(clocks.server_now)

  <li class.urgent={@reason is not none}>
    <div>
      if @reason is some(reason) {
        <strong>"Take it off now"</strong>
        <p class="reason">{reason}</p>
      }
      <h2>"Cleaning {@cleaning.number}: {@cleaning.place}"</h2>
      <p class="due">"Due off at " <time>{times.brief(it.due_at, @today)}</time></p>
      <p>
        <a href="/areas/{@cleaning.area_id}">"{it.area}, {it.painting}"</a>
        " · {@cleaning.method}, for {@cleaning.signed_minutes} min · Started by {@cleaning.started_by}"
      </p>
    </div>
    <button
      aria-label="Finish cleaning {@cleaning.number} of {it.area}"
      on.click={dialogs.open(:finish(@cleaning))}
    >
      "Finish"
    </button>
  </li>
}
