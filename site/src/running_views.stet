// The cleanings that are still on the wall, and when to take them off.
import icons { Icon }
import locale
import ../../src/running { Running }
import ./clocks
import ./confirmations
import ./dialogs
import ./times

// Gives none while it may stay on.
fn reason_to_stop(it: Running) -> Text? {
  match it.standing {
    :halted => "Its treatment is halted: harm has been reported at this duration or a shorter one."
    :lapsed => "A report of harm halted its treatment, which needs signing again."
    :revoked => "Its sign-off has been revoked."
    :replaced => "Its sign-off has been replaced by a newer one."
    :approved if confirmations.has_ended(it.cleaning.area_id, it.sign_off) =>
      "Its sign-off is no longer the approved treatment."
    :approved if clocks.server_now >= it.due_at => "Its time is up."
    :approved => none
  }
}

// What the screen's list has, for a dialog that covers it.
var listed: List<Running> = []

pub view RunningList(on_the_wall: List<Running>) {
  live in_order = on_the_wall.sorted_by(it => (reason_to_stop(it) is none, it.due_at))

  task share {
    restart on on_the_wall

    @listed = on_the_wall
    on_exit(() => @listed = [])
    await until false
  }

  if not dialogs.is_open { <Alarm on_the_wall={on_the_wall}/> }
  if not on_the_wall.is_empty() {
    <ul class="running" aria-label="Running cleanings">
      for it in @in_order key (it.cleaning.area_id, it.cleaning.number) {
        <RunningItem it={it}/>
      }
    </ul>
  }
}

// The red bar moves into a dialog, since all else is behind that, for a screen reader too.
pub view AlarmInDialog() { <Alarm on_the_wall={@listed}/> }

view Alarm(on_the_wall: List<Running>) {
  live urgent = on_the_wall.filter(it => reason_to_stop(it) is not none).sorted_by(it => it.due_at)

  if not @urgent.is_empty() {
    <p class="alarm" role="alert">
      <Icon name={icons.alarm_clock}/>
      <span>
        "Take it off now: {@urgent.map(it => "{it.cleaning.place} ({it.area})").join(", ")}"
      </span>
    </p>
  }
}

view RunningItem(it: Running) {
  live cleaning = it.cleaning
  live reason = reason_to_stop(it)
  live today = locale.local_date(clocks.server_now)

  <li class.urgent={@reason is not none}>
    <div>
      if @reason is some(reason) {
        <strong>"Take it off now"</strong>
        <p class="reason">{reason}</p>
      }
      <h2>"Cleaning {@cleaning.number}: {@cleaning.place}"</h2>
      <p class="due">"Due off at " <time>{times.brief(it.due_at, @today)}</time></p>
      <p>
        <a href="/areas/{@cleaning.area_id}">"{it.area}, {it.painting}"</a>
        " · {@cleaning.method}, for {@cleaning.signed_minutes} min · Started by {@cleaning.started_by}"
      </p>
    </div>
    <button
      aria-label="Finish cleaning {@cleaning.number} of {it.area}"
      on.click={dialogs.open(:finish(@cleaning))}
    >
      "Finish"
    </button>
  </li>
}
