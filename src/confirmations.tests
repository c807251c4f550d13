// A screen says "Approved" only while the server keeps confirming it.
import random
import test_server { every_time }
import test_tabs { BrowserTab, css }
import server/scenarios { becomes_true, move_clock, wait }
import ./lab { Lab }
import ./main { play }
import ./sign_offs { lab_with_finding }
import ./treatments { sign }

// Agar is signed off for 10 minutes on the mantle, which is how long patch 2 had.
fn signed_lab() -> Lab {
  lab = lab_with_finding()
  sign(lab, instructions: "Rinse twice")
  lab
}

fn statuses(tab: BrowserTab) -> List<Text> { tab.texts(css(".standing")) }

test "a screen with no signal says \"Not confirmed\" within a minute, and then the truth"
    with scenarios, test_tabs {
  play(() => {
    lab = signed_lab()
    tab = lab.rosa.open_tab("/areas/{lab.mantle}")
    expect statuses(tab) == ["Approved"]
    tab.set_network(:offline)
    lab.report(lab.anna, 2)
    wait(1m)
    tab.click("Dismiss")
    expect tab.texts(css(".treatment :is(p, h2)")) == [
      "Not confirmed",
      "Agar, for 10 min",
      "This was approved at 9:00 AM. Harm may have been reported since.",
      "Rinse twice",
    ]
    expect tab.count(css(".approved, .treatment button")) == 0

    always(
      () => not tab.has_text(css("main"), "Approved"),
      () => {
        tab.set_network(:ok)
        expect becomes_true(5s, () => statuses(tab) == ["Halted: do not use"])
      },
    )
  })
}

// ## Whatever happens to the screen

fn says_approved(tab: BrowserTab) -> Bool {
  tab.texts(css(".standing, .badge")).has("Approved")
    or tab.texts(css(".totals > div", showing: "Approved")).any(total => total != "Approved 0")
    or tab.count(css(".approved")) > 0
}

type Ending = halt | revoke | replace

// Gives what the mantle's status then is. The sign-off that replaces it is halted in its turn, so
// that nothing is left to approve.
fn end_treatment(lab: Lab, ending: Ending) -> Text {
  match ending {
    :halt => lab.report(lab.anna, 2)
    :revoke => lab.head.send(Server.sign_offs.revoke(lab.mantle, 1, "The wall is damp"))
    :replace => {
      number = lab.patch(3, method: lab.resin)
      lab.rate(number, [:clean_enough])
      sign(lab, lab.resin)
      lab.report(lab.anna, number)
    }
  }

  if ending is :revoke { "Revoked" } else { "Halted: do not use" }
}

test "whatever becomes of the connection, no screen approves a treatment a minute after its end" (
  seed: u32,
) with scenarios, test_tabs {
  set_time_limit(3m)
  play(() => {
    lab = signed_lab()
    var rng = random.new(seed)

    // Back and Forward then pass through each screen that shows the treatment.
    tab = lab.rosa.open_tab("/")
    for link in ["Mantle", "See the evidence for Agar", "Treatments"] { tab.click(link) }
    var place = 3, since_end = 0s, truth: Text? = none
    for step in 0..24 {
      var passed = 0s
      match rng.below(13) {
        _ if step == 6 => {
          truth = end_treatment(lab, Ending.all[rng.below(3)])
          since_end = 0s
        }
        0..=1 => tab.set_network(:offline)
        // The server answers, but the screen isn't told of changes.
        2 => tab.set_network(:lost_request(every_time), only: "/_calls/live", optional: true)
        3 => tab.set_network(:late_reply(1s * rng.below(60)), only: "/_calls/", optional: true)
        4 => tab.set_network(:ok)
        5..=6 => if place > 0 {
          tab.back()
          place -= 1
        }
        7 => if place < 3 {
          tab.forward()
          place += 1
        }
        8 => {
          // The date moves on while a phone sleeps, but its timers don't.
          passed = 1s * rng.below(120)
          tab.hide()
          move_clock(passed)
          tab.show()
        }
        else => {
          passed = 1s * rng.below(45)
          wait(passed)
        }
      }

      since_end += passed
      if truth is not none and since_end >= 1m { expect not says_approved(tab) }
    }

    tab.set_network(:ok)
    expect becomes_true(1m, () => statuses(tab).first() == truth)
  })
}
