// The device's clocks, and from those the server's, which is what cleanings are timed by.
import tab
import ../../src/running

pub const tick = 1s
const ask_every = 1m
const retry_after = 2s

// The wall clock can be set back, and the steady one stops while a phone sleeps.
pub data Reading { wall: Moment, steady: MonotonicTime }

fn read_clocks() -> Reading { Reading { wall: Clock.now(), steady: Clock.monotonic() } }

pub var now = read_clocks()

task keep_time {
  // A phone that wakes mustn't show its old status until the next tick.
  restart on tab.visible

  loop {
    @now = read_clocks()
    await sleep(tick)
  }
}

// What the server's clock said when the device's had this reading.
data Setting { server: Moment, device: Reading }

fn Setting.time_at(self, later: Reading) -> Moment {
  @server + max(later.steady - @device.steady, later.wall - @device.wall)
}

var setting: Setting? = none

fn server_time_at(reading: Reading) -> Moment {
  @setting.map(it => it.time_at(reading)) else reading.wall
}

pub live server_now = server_time_at(@now)

// `server_now` may be a tick old.
pub fn read_server_clock() -> Moment { server_time_at(read_clocks()) }

// Keeps `server_now` right for as long as it's drawn.
pub view ClockSetter() {
  task ask {
    run while not Server.session_ended
    restart on tab.visible, tab.online

    loop {
      sent = read_clocks()
      told = await Server.running.server_time() catch _ {
        await sleep(retry_after)
        continue
      }

      // The answer may be as old as the question, so a slow one leaves a good setting alone.
      @now = read_clocks()
      latest = Setting { server: told, device: sent }.time_at(@now)
      @setting = Setting { server: max(told, min(@server_now, latest)), device: @now }
      await sleep(ask_every)
    }
  }
}
