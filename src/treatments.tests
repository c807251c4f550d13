import tasks
import test_tabs { BrowserTab, css }
import server/scenarios { becomes_true, wait }
import ./lab { lab_with_finding, lab_with_treatment }
import ./main { play }
import ./review
import ./sign_offs
import ./tabs { areas_found }

test "a report halts a treatment on a restorer's open screen, until it's signed again"
    with scenarios, test_tabs {
  play(() => {
    lab = lab_with_finding()
    lab.sign(instructions: "Rinse twice")
    tab = lab.rosa.open_tab("/areas/{lab.mantle}")
    expect tab.texts(css(".treatment :is(p, h2, small)")) == [
      "Approved",
      "Agar, for 10 min",
      "Rinse twice",
      "Signed by Head conservator on Mar 1, 2027, when 2 of 3 called it clean enough.",
    ]

    lab.report(lab.carla, each(1, 2))
    expect becomes_true(2s, () => tab.texts(css(".standing")) == ["Halted: do not use"])
    expect not tab.is_visible("Rinse twice")
    lab.withdraw(lab.carla, 1)
    expect becomes_true(2s, () => tab.texts(css(".standing")) == ["Needs signing again"])
    lab.sign()
    expect lab.standings() == [:approved, :replaced]
  })
}

test "harm from a longer application, another method or another area halts nothing" with scenarios {
  play(() => {
    lab = lab_with_finding()
    lab.sign()
    lab.report(lab.anna, lab.patch(11))
    lab.report(lab.anna, lab.patch(5, method: lab.resin))
    lab.report(lab.anna, lab.patch(5, area: lab.sky), area: lab.sky)
    expect lab.standings() == [:approved]
  })
}

test "a new sign-off replaces the last, which doesn't come back" with scenarios, test_tabs {
  play(() => {
    lab = lab_with_finding()
    lab.sign()
    number = lab.patch(3, method: lab.resin)
    lab.rate(number, [:clean_enough])
    lab.sign(lab.resin)
    lab.report(lab.anna, number)
    expect lab.standings() == [:halted, :replaced]

    tab = lab.rosa.open_tab("/areas/{lab.mantle}")
    expect tab.texts(css(".treatment h2")) == ["Resin, for 3 min"]
    expect tab.texts(css(".earlier div > span")) == ["Agar, for 10 min"]
  })
}

test "a treatment stays approved when the ratings change, with a caution"
    with scenarios, test_tabs {
  play(() => {
    lab = lab_with_finding()
    lab.sign()
    lab.rate(1, [:clean_enough])
    tab = lab.rosa.open_tab("/areas/{lab.mantle}")
    expect tab.texts(css(".standing")) == ["Approved"]
    expect tab.texts(css(".caution")) == ["The ratings have changed, and now point to 5 min."]
  })
}

test "every screen that shows a treatment gives the same status and caution"
    with scenarios, test_tabs {
  set_time_limit(2m)
  play(() => {
    lab = lab_with_finding()
    lab.sign()
    area: Text = "/areas/{lab.mantle}"
    tab = lab.rosa.open_tab(each("/", "/treatments", copy area, "{area}/methods/{lab.agar}"))
    expect_shown(tab, "Approved", [])

    lab.rate(1, [:clean_enough])
    expect_shown(tab, "Approved", ["The ratings have changed, and now point to 5 min."])
    for patch in 1..=3 { lab.rate(patch, [:unchanged, :unchanged]) }
    expect_shown(tab, "Approved", ["The ratings have changed, and no longer support this."])

    lab.report(lab.anna, 2)
    halted = "Harm has been reported at this duration or a shorter one."
    expect_shown(tab, "Halted: do not use", [halted])
    lab.withdraw(lab.anna, 1)
    lapsed =
      "A report of harm halted this, and has been withdrawn. Don't use it until it's signed again."
    expect_shown(tab, "Needs signing again", [lapsed])

    lab.revoke()
    expect_shown(tab, "Revoked", [])
  })
}

fn expect_shown(tab: BrowserTab, status: Str, cautions: List<Text>) {
  wait(2s)
  expect tab.texts(css(".standing")) == [status] and tab.texts(css(".caution")) == cautions
}

test "a sign-off that races a report is either refused or halted" with scenarios {
  play(() => {
    lab = lab_with_finding()
    opened = lab.open_evidence()
    simulate(only: [], () => {
      signing = Server.sign_offs.sign(lab.mantle, lab.agar, opened, "")
      (is_refused, _) =
        tasks.all(() => lab.head.send(signing) fails _, () => lab.report(lab.anna, 2))
      expect lab.standings() == if is_refused { [] } else { [:halted] }
    })
  })
}

test "the head revokes a sign-off, and nobody else can" with scenarios, test_tabs {
  play(() => {
    lab = lab_with_finding()
    lab.sign()
    revoking = Server.sign_offs.revoke(lab.mantle, 1, "Again")
    expect not lab.anna.open_tab("/areas/{lab.mantle}").is_visible("Revoke")
    expect lab.anna.send(revoking) fails e and e.kind is :forbidden

    tab = lab.head.open_tab("/areas/{lab.mantle}")
    tab.click("Revoke")
    tab.type("Your reason", "The wall is damp")
    tab.click("Revoke sign-off")
    expect tab.texts(css(".standing")) == ["Revoked"]
    expect tab.texts(css(".retraction"))
      == ["Revoked by Head conservator on Mar 1, 2027: The wall is damp"]
    expect lab.head.send(revoking) fails e
      and e.message == "That sign-off has already been revoked."
  })
}

test "revoking from an old screen doesn't touch a newer sign-off" with scenarios {
  play(() => {
    lab = lab_with_finding()
    lab.sign()
    lab.sign()
    expect lab.head.send(Server.sign_offs.revoke(lab.mantle, 1, "Too long")) fails e
      and e.message == "That sign-off has been replaced by a newer one."
    expect lab.standings() == [:approved, :replaced]
  })
}

test "the sheet has each area's latest treatment, and crosses out a halted one"
    with scenarios, test_tabs {
  play(() => {
    lab = lab_with_finding()
    tab = lab.rosa.open_tab("/treatments")
    expect tab.is_visible("Nothing has been signed off yet")

    lab.sign(instructions: "Rinse once")
    lab.sign(instructions: "Rinse twice")
    lab.rate(lab.patch(4, area: lab.sky, method: lab.resin), [:fully_clean], area: lab.sky)
    opened = copy lab.head.send(Server.review.dossier(lab.sky, lab.resin)).basis
    lab.head.send(Server.sign_offs.sign(lab.sky, lab.resin, opened, "Stir well"))
    lab.report(lab.bruno, 1, area: lab.sky)

    expect becomes_true(
      2s,
      () => tab.texts(css(".sheet .lines strong")) == ["Approved", "10", "Halted: do not use", "4"],
    )
    expect tab.texts(css(".sheet a")) == ["Mantle", "Sky"]
    expect tab.texts(css(".crossed-out")) == ["Resin", "4"]
    expect tab.is_visible("Rinse twice") and not tab.is_visible("Rinse once")
    expect not tab.is_visible("Stir well")
  })
}

test "the sheet's search finds a row by the words that it shows" with scenarios, test_tabs {
  play(() => {
    lab = lab_with_finding()
    lab.sign(instructions: "Rinse twice")
    tab = lab.rosa.open_tab("/treatments")
    expect areas_found(tab, "rinse twice") == ["Mantle"]
    lab.report(lab.anna, 2)
    expect areas_found(tab, "do not use") == ["Mantle"]
    lab.withdraw(lab.anna, 1)
    expect areas_found(tab, "needs signing") == ["Mantle"] and areas_found(tab, "approved") == []
  })
}

test "an area's screen gives the treatment's recipe, until it's halted" with scenarios, test_tabs {
  play(() => {
    lab = lab_with_treatment()
    tab = lab.rosa.open_tab("/areas/{lab.mantle}")
    expect tab.texts(css(".treatment .typed")) == ["3% in water", "Rinse twice"]
    lab.report(lab.anna, 2)
    expect becomes_true(2s, () => tab.count(css(".treatment .typed")) == 0)
  })
}
