import test_tabs { BrowserTab, css }
import server/scenarios { TestClient, becomes_true, kill, start, wait }
import ./lab { Lab, invited, lab_with_finding, open_lab }
import ./main { play }
import ./tabs { sign_in_by_form }

test "the evidence has each inspector's rating of each patch, and every report"
    with scenarios, test_tabs {
  play(() => {
    lab = open_lab()
    lab.rate(lab.patch(20), [:fully_clean, :clean_enough])
    lab.rate(lab.patch(5), [:partly_clean])
    lab.rate(lab.patch(5, method: lab.resin), [:unchanged, :unchanged, :unchanged])
    lab.report(lab.anna, 2)
    lab.report(lab.bruno, 1)
    lab.report(lab.carla, 3)
    lab.withdraw(lab.anna, 1)

    tab = lab.rosa.open_tab("/areas/{lab.mantle}")
    tab.click("See the evidence for Agar")
    expect tab.texts(css(".rating-grid th")) == ["Patch", "Minutes", "Harm", "Anna", "Bruno"]
    expect tab.texts(css(".rating-grid tbody td")) == [
      "Patch 2", "5", "None", "Partly clean", "Not rated",
      "Patch 1", "20", "1 report", "Fully clean", "Clean enough",
    ]
    expect tab.texts(css(".reports h3")) == ["Blanching at 20 min", "Blanching at 5 min"]
    expect tab.texts(css(".withdrawn h3")) == ["Blanching at 5 min"]

    tab.visit("/areas/{lab.sky}/methods/{lab.agar}")
    expect tab.is_visible("That method hasn't been tried on that area.")
  })
}

fn evidence_tab(lab: Lab, client: TestClient) -> BrowserTab {
  client.open_tab("/areas/{lab.mantle}/methods/{lab.agar}")
}

test "the head signs off the finding once, even if the reply is lost" with scenarios, test_tabs {
  play(() => {
    lab = lab_with_finding()
    expect evidence_tab(lab, lab.anna).count(css(".sign-off")) == 0

    tab = evidence_tab(lab, lab.head)
    expect tab.texts(css(".sign-off p"))
      == ["Agar, for 10 min", "2 of 3 inspectors called it clean enough."]
    tab.type("Instructions for the restorers", "Rinse twice")
    tab.set_network(:lost_reply(1))
    tab.click("Sign off 10 min")
    wait(10s)
    expect tab.texts(css(".standing")) == ["Approved"] and tab.is_visible("Rinse twice")
    expect tab.count(css(".sign-off")) == 0 and lab.open_evidence().sign_offs == 1
  })
}

test "a report that appears on the head's screen has to be read before they can sign"
    with scenarios, test_tabs {
  play(() => {
    lab = lab_with_finding()
    lab.report(lab.bruno, lab.patch(30))
    tab = evidence_tab(lab, lab.head)
    tab.type("Instructions for the restorers", "Rinse twice")
    lab.report(lab.anna, 3)
    expect becomes_true(
      2s,
      () => tab.is_visible("1 report of harm arrived after you opened this screen."),
    )
    expect tab.is_disabled("Sign off 10 min")
    expect tab.texts(css(".news p")) == ["Anna: Blanching at 20 min"]
    expect tab.texts(css(".reports li:has(.badge) h3")) == ["Blanching at 20 min"]

    wait(1s)
    tab.click("I've read what's new")
    wait(1s)
    tab.click("Sign off 10 min")
    expect tab.texts(css(".standing")) == ["Approved"] and tab.is_visible("Rinse twice")
  })
}

test "the server refuses a sign-off from a screen that the report never reached"
    with scenarios, test_tabs {
  play(() => {
    lab = lab_with_finding()
    tab = evidence_tab(lab, lab.head)
    tab.set_network(:offline)
    lab.report(lab.anna, 2)
    tab.click("Sign off 10 min")
    tab.set_network(:ok)
    refusal = "Not signed: harm was reported after you opened this screen."
    expect becomes_true(20s, () => tab.has_text(css(".sign-off"), refusal))
    expect lab.open_evidence().sign_offs == 0

    wait(1s)
    tab.click("I've read what's new")
    expect tab.is_visible("There's nothing to sign until a safe duration is found clean enough.")
  })
}

test "the button never changes to another duration by itself" with scenarios, test_tabs {
  play(() => {
    lab = lab_with_finding()
    tab = evidence_tab(lab, lab.head)
    lab.rate(2, [:unchanged])
    expect becomes_true(2s, () => tab.is_disabled("Sign off 10 min"))
    wait(1s)
    tab.click("I've read what's new")
    expect tab.is_enabled("Sign off 20 min")
  })
}

test "the head is told of thin evidence, and of what they'd replace" with scenarios, test_tabs {
  play(() => {
    lab = lab_with_finding()
    lab.sign()
    lab.rate(lab.patch(3, method: lab.resin), [:clean_enough])
    for minutes in [2, 8] { _ = lab.patch(minutes, method: lab.resin) }
    tab = lab.head.open_tab("/areas/{lab.mantle}/methods/{lab.resin}")
    expect tab.texts(css(".sign-off .alert")) == [
      "This rests on a single opinion.",
      "A shorter application, of 2 min, awaits inspection.",
      "This will replace Agar, for 10 min.",
    ]
  })
}

test "the head can revoke and sign again without leaving the screen" with scenarios, test_tabs {
  play(() => {
    lab = lab_with_finding()
    tab = evidence_tab(lab, lab.head)
    tab.click("Sign off 10 min")
    wait(1s)
    tab.click("Revoke")
    tab.type("Your reason", "I left out the instructions")
    tab.click("Revoke sign-off")
    expect tab.count(css(".news")) == 0
    wait(1s)
    tab.click("Sign off 10 min")
    expect tab.texts(css(".standing")) == ["Approved"] and lab.open_evidence().sign_offs == 2
  })
}

// ## Keeping the count from when the screen was opened

// Anna's report on patch 3 is too long to rule out the finding, so only its lateness stops the
// head.
fn expect_late_report_stops_signing(lab: Lab, tab: BrowserTab) {
  expect becomes_true(1m, () => tab.texts(css(".reports h3")) == ["Blanching at 20 min"])
  wait(5s)
  expect tab.texts(css(".news p")) == ["Anna: Blanching at 20 min"]
  expect tab.texts(css(".reports .badge")) == ["New"]
  expect tab.is_disabled("Sign off 10 min")

  tab.click("I've read what's new")
  wait(1s)
  tab.click("Sign off 10 min")
  expect tab.texts(css(".standing")) == ["Approved"] and lab.open_evidence().sign_offs == 1
}

test "a report is still late after a lost connection" with scenarios, test_tabs {
  play(() => {
    lab = lab_with_finding()
    tab = evidence_tab(lab, lab.head)
    tab.set_network(:offline)
    lab.report(lab.anna, 3)
    wait(each(5s, 1m))
    tab.set_network(:ok)
    expect_late_report_stops_signing(lab, tab)
  })
}

test "a report is still late after the server restarts" with scenarios, test_tabs {
  play(() => {
    lab = lab_with_finding()
    tab = evidence_tab(lab, lab.head)
    kill()
    wait(2m)
    start([])
    lab.report(lab.anna, 3)
    expect_late_report_stops_signing(lab, tab)
  })
}

test "a report is still late after signing in again" with scenarios, test_tabs {
  play(() => {
    lab = lab_with_finding()
    dario = invited("Dario", :head)
    tab = evidence_tab(lab, dario)
    tab.type("Instructions for the restorers", "Rinse twice")

    lab.end_session("Dario")
    lab.report(lab.anna, 3)
    expect becomes_true(1m, () => tab.is_visible("Your session has ended."))

    // A page that nobody has touched may reload by itself when its session ends.
    if each(false, true) { tab.reload() }
    sign_in_by_form(tab, "Dario", "a-password")
    expect_late_report_stops_signing(lab, tab)
  })
}

test "a report is still late after Back has shown the screen without it" with scenarios, test_tabs {
  play(() => {
    lab = lab_with_finding()
    tab = lab.head.open_tab("/areas/{lab.mantle}")
    tab.set_storage_full(each(false, true))
    tab.click("See the evidence for Agar")
    wait(1s)
    tab.click("Methods")
    wait(1s)
    tab.set_network(:offline)
    tab.back()
    expect becomes_true(2s, () => tab.is_visible("No harm has been reported."))
    lab.report(lab.anna, 3)
    tab.set_network(:ok)
    expect_late_report_stops_signing(lab, tab)
  })
}

test "a report is still late after a reload, in a browser that can store nothing"
    with scenarios, test_tabs {
  play(() => {
    lab = lab_with_finding()
    tab = lab.head.open_tab("/areas/{lab.mantle}")
    tab.set_storage_full(true)
    tab.click("See the evidence for Agar")
    lab.report(lab.anna, 3)
    tab.reload()
    expect_late_report_stops_signing(lab, tab)
  })
}

type Interruption = reload | back | reload_elsewhere | session_end

test "however the head comes back to the evidence, and whatever is stored, a report is still late"
    with scenarios, test_tabs {
  set_time_limit(3m)
  play(() => {
    lab = lab_with_finding()
    dario = invited("Dario", :head)
    tab = dario.open_tab("/areas/{lab.mantle}")
    tab.set_storage_full(each(false, true))
    tab.click("See the evidence for Agar")
    lab.report(lab.anna, 3)
    match each(Interruption.all) {
      :reload => tab.reload()
      :back => {
        tab.click("Methods")
        tab.back()
      }
      :reload_elsewhere => {
        tab.click("Methods")
        tab.reload()
        tab.back()
      }
      :session_end => {
        lab.end_session("Dario")
        tab.reload()
        sign_in_by_form(tab, "Dario", "a-password")
      }
    }

    expect_late_report_stops_signing(lab, tab)
  })
}

test "one method's count isn't carried to another's evidence" with scenarios, test_tabs {
  play(() => {
    lab = lab_with_finding()
    lab.rate(lab.patch(10, method: lab.resin), [:clean_enough])
    lab.report(lab.bruno, lab.patch(30, method: lab.resin))
    tab = evidence_tab(lab, lab.head)
    tab.click("Mantle")
    tab.click("See the evidence for Resin")
    expect tab.count(css(".news")) == 0 and tab.is_enabled("Sign off 10 min")

    // What was seen of the resin would now pass for the agar.
    lab.report(lab.anna, 3)
    expect lab.open_evidence() == lab.open_evidence(lab.resin)

    // After this long, Back waits for a screen's queries, so the area's is never drawn in between.
    wait(6m)
    tab.set_network(:offline)
    tab.back()
    expect tab.texts(css("h1")) == ["Resin"]
    tab.back()
    tab.set_network(:ok)
    expect_late_report_stops_signing(lab, tab)
  })
}

test "following a link to the evidence opens it afresh" with scenarios, test_tabs {
  play(() => {
    lab = lab_with_finding()
    tab = evidence_tab(lab, lab.head)
    tab.click("Mantle")
    lab.report(lab.anna, 3)
    wait(2s)
    tab.click("See the evidence for Agar")
    expect tab.texts(css(".reports h3")) == ["Blanching at 20 min"]
    expect tab.count(css(".news")) == 0 and tab.is_enabled("Sign off 10 min")
  })
}

test "a report that has been read isn't new again after Back or a reload"
    with scenarios, test_tabs {
  play(() => {
    lab = lab_with_finding()
    tab = evidence_tab(lab, lab.head)
    lab.report(lab.anna, 3)
    wait(2s)
    tab.click("I've read what's new")
    tab.click("Methods")
    tab.back()
    expect tab.count(css(".news")) == 0 and tab.is_enabled("Sign off 10 min")
    tab.reload()
    expect tab.count(css(".news")) == 0 and tab.is_enabled("Sign off 10 min")
  })
}
