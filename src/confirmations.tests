// A screen says "Approved" only while the server keeps confirming it.
import random
import test_server { every_time }
import test_tabs { BrowserTab, css, open_blank_tab }
import server/scenarios { becomes_true, main_host, move_clock, wait }
import ./lab { Ending, Lab, lab_with_treatment }
import ./main { play }
import ./review
import ./sign_offs
import ./tabs { areas_found, sign_in_by_form, use_up_waiting_request }

fn statuses(tab: BrowserTab) -> List<Text> { tab.texts(css(".standing")) }

test "a screen with no signal says \"Not confirmed\" within a minute, and then the truth"
    with scenarios, test_tabs {
  play(() => {
    lab = lab_with_treatment()
    tab = lab.rosa.open_tab("/areas/{lab.mantle}")
    expect statuses(tab) == ["Approved"]
    tab.set_network(:offline)
    lab.report(lab.anna, 2)
    wait(1m)
    tab.click("Dismiss")
    expect tab.texts(css(".treatment :is(p, h2)")) == [
      "Not confirmed",
      "Agar, for 10 min",
      "This was approved at 09:00. Harm may have been reported since.",
      "3% in water",
      "Rinse twice",
    ]
    expect tab.count(css(".approved, .treatment button")) == 0

    always(
      () => not tab.has_text(css("main"), "Approved"),
      () => {
        tab.set_network(:ok)
        expect becomes_true(5s, () => statuses(tab) == ["Halted: do not use"])
      },
    )
  })
}

// The sky's treatment is halted.
fn halt_the_sky(lab: Lab) {
  lab.rate(lab.patch(4, area: lab.sky, method: lab.resin), [:fully_clean], area: lab.sky)
  opened = copy lab.head.send(Server.review.dossier(lab.sky, lab.resin)).basis
  lab.head.send(Server.sign_offs.sign(lab.sky, lab.resin, opened, ""))
  lab.report(lab.bruno, 1, area: lab.sky)
}

test "each screen takes back \"Approved\" while it's cut off, and leaves other statuses alone"
    with scenarios, test_tabs {
  set_time_limit(2m)
  play(() => {
    lab = lab_with_treatment()
    halt_the_sky(lab)
    evidence: Text = "/areas/{lab.mantle}/methods/{lab.agar}"
    address: Text = each("/", "/treatments", copy evidence)
    others: List<Text> = if address == evidence { [] } else { ["Halted: do not use"] }
    tab = lab.rosa.open_tab(address)
    tab.set_network(:offline)
    wait(1m)
    expect statuses(tab) == ["Not confirmed"] + others and not says_approved(tab)
    expect tab.texts(css(".caution"))[0]
      == "This was approved at 09:00. Harm may have been reported since."
    if address == "/" {
      expect tab.texts(css(".area-card .badge")) == ["Not confirmed", "Halted"]
      expect tab.texts(css(".totals > div"))[3..] == ["Approved 0", "Not confirmed 1", "Halted 1"]
    } else {
      expect tab.is_visible("Rinse twice")
      expect tab.texts(css(".crossed-out")) == if address == evidence { [] } else { ["Resin", "4"] }
    }

    tab.set_network(:ok)
    expect becomes_true(5s, () => statuses(tab) == ["Approved"] + others) and says_approved(tab)
  })
}

test "the sheet's search doesn't find an unconfirmed treatment as approved"
    with scenarios, test_tabs {
  play(() => {
    tab = lab_with_treatment().rosa.open_tab("/treatments")
    expect areas_found(tab, "approved") == ["Mantle"]
    tab.set_network(:offline)
    wait(1m)
    expect areas_found(tab, "approved") == [] and areas_found(tab, "not confirmed") == ["Mantle"]
  })
}

type Trouble = no_signal | slow_reply | slow_server

test "Back never brings back an \"Approved\" that was halted meanwhile" with scenarios, test_tabs {
  set_time_limit(2m)
  play(() => {
    lab = lab_with_treatment()
    tab = lab.rosa.open_tab("/areas/{lab.mantle}")
    tab.click("Methods")
    if each(false, true) { tab.set_network(:offline) }
    lab.report(lab.anna, 2)
    wait(2m)
    trouble = each(Trouble.all)
    tab.set_network(:ok)
    match trouble {
      :no_signal => tab.set_network(:offline)
      :slow_reply => tab.set_network(:late_reply(5s), only: "/_calls/treatments/in_area")
      :slow_server => main_host().pause(5s)
    }

    always(
      () => not tab.has_text(css("main"), "Approved"),
      () => {
        tab.back()

        // While the server answers nothing at all, the page stays at Methods.
        if trouble is not :slow_server {
          expect becomes_true(4s, () => statuses(tab) == ["Not confirmed"])
          expect tab.has_text(css(".caution"), "approved at 09:00")
        }

        tab.set_network(:ok)
        expect becomes_true(10s, () => statuses(tab) == ["Halted: do not use"])
      },
    )
  })
}

test "a connected screen says \"Approved\" throughout, however quiet the lab is"
    with scenarios, test_tabs {
  set_time_limit(2m)
  play(() => {
    lab = lab_with_treatment()
    tab = lab.rosa.open_tab("/areas/{lab.mantle}")
    tab.click("Methods")
    wait(2m)
    tab.back()
    always(
      () => statuses(tab) == ["Approved"],
      () => {
        wait(10m)
        tab.hide()
        wait(2m)
        tab.show()
        lab.sign(instructions: "Rinse once")
        expect becomes_true(2s, () => tab.is_visible("Rinse once"))
        wait(1m)
      },
    )
  })
}

test "a phone that wakes with no signal gives the last confirmation, dated if it isn't today's"
    with scenarios, test_tabs {
  play(() => {
    lab = lab_with_treatment()
    tab = lab.rosa.open_tab("/areas/{lab.mantle}")
    wait(5m + 30s)
    tab.set_network(:offline)
    for (asleep, when) in [(1h, "09:05"), (24h, "09:05 on Mar 1, 2027")] {
      tab.hide()
      move_clock(asleep)
      tab.show()
      expect statuses(tab) == ["Not confirmed"]
      expect tab.texts(css(".caution"))
        == ["This was approved at {when}. Harm may have been reported since."]
    }
  })
}

test "the time is on a 24-hour clock, in the device's zone" with scenarios, test_tabs {
  play(() => {
    lab = lab_with_treatment()
    move_clock(4h + 5m)
    tab = open_blank_tab("phone")
    tab.set_time_zone("Europe/Rome")
    tab.visit("/areas/{lab.mantle}")
    sign_in_by_form(tab, "Rosa", "a-password")
    tab.set_network(:offline)
    wait(1m)
    expect tab.texts(css(".caution"))
      == ["This was approved at 14:05. Harm may have been reported since."]
  })
}

test "the minute isn't stretched by a clock that's set back, or a reply that's held up"
    with scenarios, test_tabs {
  play(() => {
    lab = lab_with_treatment()
    tab = lab.rosa.open_tab("/areas/{lab.mantle}")
    tab.set_network(:late_reply(25s), only: "/_calls/treatments/ended")
    wait(11s)
    tab.set_network(:lost_request(every_time), only: "/_calls/")
    use_up_waiting_request(lab)
    lab.report(lab.anna, 2)
    wait(30s)
    move_clock(each(0s, -30s))
    wait(30s)
    expect statuses(tab) == ["Not confirmed"]
  })
}

test "a screen that's waiting for a link to load doesn't keep its \"Approved\""
    with scenarios, test_tabs {
  play(() => {
    lab = lab_with_treatment()
    tab = lab.rosa.open_tab("/areas/{lab.mantle}")
    main_host().pause(2m)
    wait(50s)
    tab.click("Treatments")
    wait(10s)
    expect statuses(tab) == ["Not confirmed"]
  })
}

test "a screen that isn't told of changes still learns of a halt" with scenarios, test_tabs {
  play(() => {
    lab = lab_with_treatment()
    tab = lab.rosa.open_tab("/areas/{lab.mantle}")
    tab.set_network(:late_reply(1m), only: "/_calls/live")
    use_up_waiting_request(lab)
    lab.report(lab.anna, 2)
    wait(2s)
    expect statuses(tab) == ["Approved"]
    expect becomes_true(10s, () => statuses(tab) == ["Halted: do not use"])
  })
}

// ## Whatever happens to the screen

fn says_approved(tab: BrowserTab) -> Bool {
  tab.texts(css(".standing, .badge")).has("Approved")
    or tab.texts(css(".totals > div", showing: "Approved")).any(total => total != "Approved 0")
    or tab.count(css(".approved")) > 0
}

const endings: [Ending] = [:halted, :revoked, :replaced]

// Gives what the mantle's status then is. A sign-off that replaces the first is halted in its turn,
// by a report on the patch that it rests on.
fn leave_nothing_approved(lab: Lab, ending: Ending) -> Text {
  lab.end_treatment(ending)
  if ending is :replaced { lab.report(lab.anna, 4) }
  if ending is :revoked { "Revoked" } else { "Halted: do not use" }
}

// Each run takes over ten seconds, in Chromium.
type Seed = Int where 0 <= it < 24

test "whatever becomes of the connection, no screen approves a treatment a minute after its end" (
  seed: Seed,
) with scenarios, test_tabs {
  set_time_limit(3m)
  play(() => {
    lab = lab_with_treatment()
    var rng = random.new(seed)

    // Back and Forward then pass through each screen that shows the treatment.
    tab = lab.rosa.open_tab("/")
    for link in ["Mantle", "See the evidence for Agar", "Treatments"] { tab.click(link) }
    var place = 3, since_end = 0s, truth: Text? = none
    for step in 0..24 {
      var passed = 0s
      match rng.below(13) {
        _ if step == 6 => {
          truth = leave_nothing_approved(lab, endings[rng.below(3)])
          since_end = 0s
        }
        0..=1 => tab.set_network(:offline)
        // The server answers, but the screen isn't told of changes.
        2 => tab.set_network(:lost_request(every_time), only: "/_calls/live", optional: true)
        3 => tab.set_network(:late_reply(1s * rng.below(60)), only: "/_calls/", optional: true)
        4 => tab.set_network(:ok)
        5..=6 => if place > 0 {
          tab.back()
          place -= 1
        }
        7 => if place < 3 {
          tab.forward()
          place += 1
        }
        8 => {
          // The date moves on while a phone sleeps, but its timers don't.
          passed = 1s * rng.below(120)
          tab.hide()
          move_clock(passed)
          tab.show()
        }
        else => {
          passed = 1s * rng.below(45)
          wait(passed)
        }
      }

      since_end += passed
      if truth is not none and since_end >= 1m { expect not says_approved(tab) }
    }

    tab.set_network(:ok)
    expect becomes_true(1m, () => statuses(tab).first() == truth)
  })
}
