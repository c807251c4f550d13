// Whether the server has lately confirmed the treatments that the screens have as approved.
//
// A screen's own results can be of any age, as after Back or in an outage. So the page keeps asking
// which sign-offs have ended. Any other was still approved after the question was asked, even one
// that has been signed since, and one that has ended is never approved again.
import browser
import locale
import tab
import ../../src/treatments { Treatment }
import ./clocks { Reading }

const ask_every = 10s
const retry_after = 2s

// The lab's limit is a minute, which has to hold between ticks, and if one comes late.
const trusted_for = 1m - 2 * clocks.tick

// Both clocks are the device's, so it doesn't matter if the server's differs.
fn time_since(earlier: Reading) -> Duration {
  max(clocks.now.steady - earlier.steady, (clocks.now.wall - earlier.wall).abs())
}

// When the last question that got an answer was sent. It's none in what the server draws, which may
// stay on the screen for good if the page's script never comes.
var asked: Reading? = none

// By area and number, with when each was last confirmed.
var ended = Map<(Text, Int), Moment>()

live age = @asked.map(asked => time_since(asked))
live is_recent = @age is some(age) and age < trusted_for
live last_asked = @asked?.wall else clocks.now.wall

pub live has_started = @asked is not none
pub live today = locale.local_date(clocks.now.wall)

pub fn has_ended(area_id: Str, sign_off: Int) -> Bool { @ended.has((area_id, sign_off)) }

pub fn is_confirmed(treatment: Treatment) -> Bool {
  @is_recent and not has_ended(treatment.area_id, treatment.number)
}

pub fn last_confirmed(treatment: Treatment) -> Moment {
  max(@ended.get((treatment.area_id, treatment.number)) else @last_asked, treatment.at)
}

// The request for the page counts as the first question, since all its results are newer than that.
task count_the_load {
  origin = window.performance.time_origin.to_int() else return
  began = Moment.checked_from_ms(origin) else return
  @asked = Reading { wall: began, steady: clocks.now.steady - (clocks.now.wall - began) }
}

// Keeps asking for as long as it's drawn.
pub view Confirmer() {
  task ask {
    run while not Server.session_ended
    restart on tab.visible, tab.online

    loop {
      await until (@age else ask_every) >= ask_every
      sent = clocks.now
      keys = await Server.treatments.ended() catch _ {
        await sleep(retry_after)
        continue
      }

      // The line that brings changes to the screen may have died with no sign.
      if keys.size != @ended.size { Server.refresh() }
      @ended = Map.of(keys, key => (key, @ended.get(key) else @last_asked))
      @asked = sent
    }
  }
}
