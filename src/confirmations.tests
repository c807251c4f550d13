// A screen says "Approved" only while the server keeps confirming it.
import test_tabs { BrowserTab, css }
import server/scenarios { becomes_true, wait }
import ./lab { Lab }
import ./main { play }
import ./sign_offs { lab_with_finding }
import ./treatments { sign }

// Agar is signed off for 10 minutes on the mantle, which is how long patch 2 had.
fn signed_lab() -> Lab {
  lab = lab_with_finding()
  sign(lab, instructions: "Rinse twice")
  lab
}

fn statuses(tab: BrowserTab) -> List<Text> { tab.texts(css(".standing")) }

test "a screen with no signal says \"Not confirmed\" within a minute, and then the truth"
    with scenarios, test_tabs {
  play(() => {
    lab = signed_lab()
    tab = lab.rosa.open_tab("/areas/{lab.mantle}")
    expect statuses(tab) == ["Approved"]
    tab.set_network(:offline)
    lab.report(lab.anna, 2)
    wait(1m)
    tab.click("Dismiss")
    expect tab.texts(css(".treatment :is(p, h2)")) == [
      "Not confirmed",
      "Agar, for 10 min",
      "This was approved at 9:00 AM. Harm may have been reported since.",
      "Rinse twice",
    ]
    expect tab.count(css(".approved, .treatment button")) == 0

    always(
      () => not tab.has_text(css("main"), "Approved"),
      () => {
        tab.set_network(:ok)
        expect becomes_true(5s, () => statuses(tab) == ["Halted: do not use"])
      },
    )
  })
}
