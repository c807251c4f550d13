// The red bar that says "Take it off now". It's on the screen, or else in the dialog that's open,
// since all else is behind that, for a screen reader too.
import icons { Icon }
import ../../src/running { Running }
import ./clocks
import ./confirmations
import ./dialogs/dialogs

// Gives none while a cleaning may stay on.
pub fn reason_to_stop(it: Running) -> Text? {
  match it.standing {
    :halted => "Its treatment is halted: harm has been reported at this duration or a shorter one."
    :lapsed => "A report of harm halted its treatment, which needs signing again."
    :revoked => "Its sign-off has been revoked."
    :replaced => "Its sign-off has been replaced by a newer one."
    :approved if confirmations.has_ended(it.cleaning.area_id, it.sign_off) =>
      "Its sign-off is no longer the approved treatment."
    :approved if clocks.server_now >= it.due_at => "Its time is up."
    :approved => none
  }
}

// What the screen has running, for a dialog that covers it.
var listed: List<Running> = []

pub view AlarmOnScreen(on_the_wall: List<Running>) {
  task share {
    restart on on_the_wall

    @listed = on_the_wall
    on_exit(() => @listed = [])
    await until false
  }

  if not dialogs.is_open { <Alarm on_the_wall={on_the_wall}/> }
}

pub view AlarmInDialog() { <Alarm on_the_wall={@listed}/> }

view Alarm(on_the_wall: List<Running>) {
  live urgent = on_the_wall.filter(it => reason_to_stop(it) is not none).sorted_by(it => it.due_at)

  if not @urgent.is_empty() {
    <p class="alarm" role="alert">
      <Icon name={icons.alarm_clock}/>
      <span>
        "Take it off now: {@urgent.map(it => "{it.cleaning.place} ({it.area})").join(", ")}"
      </span>
    </p>
  }
}
