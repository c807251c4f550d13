import test_tabs { BrowserTab, css }
import server/scenarios { becomes_true, kill, main_host, move_clock, start, wait }
import ./lab { Ending, Lab, invited, lab_with_treatment }
import ./main { play }
import ./patches
import ./tabs { expect_alarm_readable, go_back_with_no_signal, reasons_to_stop, stop_telling }

// Both the first screen and the area's list what's running.
fn open_either(lab: Lab, is_first: Bool) -> BrowserTab {
  lab.rosa.open_tab(if is_first { "/" } else { "/areas/{lab.mantle}" })
}

test "a running cleaning is listed with who, where and when it's due off, after a restart too"
    with scenarios, test_tabs {
  play(() => {
    lab = lab_with_treatment()
    _ = lab.start("Left hem")
    lab.finish(lab.start("Collar"), 0)
    kill()
    start([])
    tab = open_either(lab, each(true, false))
    expect tab.texts(css(".running :is(strong, h2, p), .alarm")) == [
      "Cleaning 1: Left hem",
      "Due off at 09:10",
      "Mantle, Annunciation · Agar, for 10 min · Started by Rosa",
    ]
    tab.visit("/areas/{lab.sky}")
    expect tab.count(css(".running")) == 0
  })
}

test "with no connection, it's still to come off on time, by the server's clock"
    with scenarios, test_tabs {
  set_time_limit(3m)
  play(() => {
    lab = lab_with_treatment()
    (is_first, server_ahead) = each((false, 0m), (true, 7m), (true, -7m))
    main_host().move_clock(server_ahead)
    _ = lab.start("Left hem")
    wait(5m)
    _ = lab.start("Collar")
    tab = open_either(lab, is_first)
    tab.set_network(:offline)
    wait(4m + 57s)
    expect not tab.has_text(css("main"), "Take it off now")
    wait(4s)
    expect tab.texts(css(".urgent :is(strong, .reason, h2)"))
      == ["Take it off now", "Its time is up.", "Cleaning 1: Left hem"]
    expect tab.texts(css(".alarm")) == ["Take it off now: Left hem (Mantle)"]
    expect not tab.is_visible("Start a cleaning")
  })
}

test "neither a phone's sleep nor a clock that's set back delays it" with scenarios, test_tabs {
  set_time_limit(2m)
  play(() => {
    lab = lab_with_treatment()
    _ = lab.start("Left hem")
    tab = lab.rosa.open_tab("/")
    tab.set_network(:offline)
    if each(true, false) {
      tab.hide()
      move_clock(10m + 1s)
      tab.show()
    } else {
      move_clock(-1h)
      wait(9m + 57s)
      expect reasons_to_stop(tab).is_empty()
      wait(4s)
    }

    expect reasons_to_stop(tab) == ["Its time is up."]
  })
}

test "a slow answer about the server's time doesn't move it" with scenarios, test_tabs {
  play(() => {
    lab = lab_with_treatment()
    _ = lab.start("Left hem")
    move_clock(8m)
    tab = lab.rosa.open_tab("/")
    tab.set_network(each(:late_request(20s), :late_reply(20s)), only: "/_calls/running/server_time")
    wait(1m + 57s)
    expect reasons_to_stop(tab).is_empty()
    wait(4s)
    expect reasons_to_stop(tab) == ["Its time is up."]
  })
}

table reason_for(ending: Ending) -> Str {
  :halted                               => "Its treatment is halted: harm has been reported at this duration or a shorter one."
  :lapsed                               => "A report of harm halted its treatment, which needs signing again."
  :revoked or :revoked_and_signed_again => "Its sign-off has been revoked."
  :replaced                             => "Its sign-off has been replaced by a newer one."
}

test "an open screen says to take it off, and why, as soon as its sign-off ends"
    with scenarios, test_tabs {
  set_time_limit(2m)
  play(() => {
    lab = lab_with_treatment()
    _ = lab.start("Left hem")
    wait(3m)
    tab = open_either(lab, each(true, false))
    ending = each(Ending.all)
    lab.end_treatment(ending)
    expect becomes_true(2s, () => reasons_to_stop(tab) == [reason_for(ending)])
    expect tab.is_visible("Take it off now")
  })
}

test "a screen that only hears that the sign-off has ended still says to take it off"
    with scenarios, test_tabs {
  play(() => {
    lab = lab_with_treatment()
    _ = lab.start("Left hem")
    tab = lab.rosa.open_tab("/")
    stop_telling(lab, tab)
    tab.set_network(:late_reply(1m), only: "/_calls/running/list")
    lab.report(lab.anna, 2)
    expect becomes_true(
      10s,
      () => reasons_to_stop(tab) == ["Its sign-off is no longer the approved treatment."],
    )
  })
}

test "on a phone, the warning stays in view at the far end of the screen"
    with scenarios, test_tabs {
  play(() => {
    lab = lab_with_treatment()
    _ = lab.start("Left hem")
    tab = lab.rosa.open_tab("/areas/{lab.mantle}")
    tab.resize(390, 700)
    tab.focus("Patch 1")
    lab.report(lab.anna, 2)
    wait(2s)
    expect tab.bounding_box(css("h1")).y < 0.0
    expect tab.bounding_box(css(".shell > header")).height
      <= tab.bounding_box(css(".alarm")).y
      < 100.0
  })
}

test "on a phone, the warning can be read over a patch that's being recorded"
    with scenarios, test_tabs {
  set_time_limit(3m)
  play(() => {
    lab = lab_with_treatment()
    _ = lab.start("Left hem")
    tab = lab.rosa.open_tab("/areas/{lab.mantle}")
    (width, height) = each((390, 700), (320, 568))
    tab.resize(width, height)
    if each(false, true) { go_back_with_no_signal(tab, "Treatments") }
    tab.click("Record a patch")
    tab.type("Method", lab.agar)
    tab.type("Minutes", "7")
    lab.report(lab.anna, 2)
    tab.set_network(:ok)
    wait(2s)
    for distance in [0.0, -2_000.0, 60.0, 2_000.0] {
      tab.scroll_by(css("dialog"), 0.0, distance)
      expect_alarm_readable(tab, height)
    }

    tab.click("Save patch")
    expect lab.rosa.send(Server.patches.one(lab.mantle, 4)).minutes == 7
    expect_alarm_readable(tab, height)
  })
}

// ## Finishing

test "finishing offers the time since the start, rounded up, and marks an overrun"
    with scenarios, test_tabs {
  play(() => {
    lab = lab_with_treatment()
    main_host().move_clock(each(0m, 7m))
    _ = lab.start("Left hem")
    tab = lab.rosa.open_tab("/areas/{lab.mantle}")
    tab.set_network(:offline)
    move_clock(11m + 15s)
    tab.set_network(:ok)
    wait(5s)
    tab.click("Finish cleaning 1 of Mantle")
    expect tab.value("Minutes it stayed on") == "12"
    tab.click("Save cleaning")
    expect tab.texts(css(".left-on")) == ["12 min Overran"]
    expect tab.count(css(".running, .alarm")) == 0
  })
}

test "a colleague finishes a halted cleaning, in whole minutes up to a week's worth"
    with scenarios, test_tabs {
  play(() => {
    lab = lab_with_treatment()
    _ = lab.start("Left hem")
    lab.report(lab.anna, 2)
    tab = invited("Remo").open_tab("/")
    tab.click("Finish cleaning 1 of Mantle")
    for unfit in ["-1", "1.5", "10081", "10,081"] {
      tab.type("Minutes it stayed on", unfit)
      tab.click("Save cleaning")
      expect tab.attribute("Minutes it stayed on", "aria-invalid") == "true"
    }

    minutes = each(0, 4, 10_080)
    tab.type("Minutes it stayed on", "{minutes}")
    tab.click("Save cleaning")
    expect lab.cleanings().map(it => (it.finish?.by, it.finish?.minutes)) == [("Remo", minutes)]
  })
}

test "whoever is second to finish a cleaning is told that theirs wasn't saved"
    with scenarios, test_tabs {
  play(() => {
    lab = lab_with_treatment()
    _ = lab.start("Left hem")
    tab = lab.bruno.open_tab("/")
    tab.click("Finish cleaning 1 of Mantle")
    lab.finish(1, 9)
    wait(2s)
    tab.click("Save cleaning")
    expect tab.is_visible("Not saved: Rosa has already finished this cleaning, at 9 min.")
  })
}
