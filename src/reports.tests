import test_tabs { BrowserTab, css }
import server/scenarios { move_clock, power_loss, start, wait }
import ./lab { Lab, id_of, lab_with_treatment, open_lab, picture }
import ./main { play }
import ./people
import ./photos
import ./records { RealMinutes }
import ./review
import ./sign_offs
import ./tabs { open_cleaning, stop_telling }
import ./trials

test "a restorer can't report harm" with scenarios, test_tabs {
  play(() => {
    lab = open_lab()
    number = lab.patch(10)
    expect not lab.rosa.open_tab("/areas/{lab.mantle}/patches/1").is_visible("Report harm")
    expect lab.rosa.send(Server.reports.add(lab.mantle, number, :salts, "")) fails e
      and e.message == "Only a conservator can inspect a patch."
  })
}

test "nobody but its author can withdraw a report, not even the head" with scenarios, test_tabs {
  play(() => {
    lab = open_lab()
    lab.report(lab.anna, lab.patch(10))
    for other in [copy lab.head, copy lab.bruno, copy lab.rosa] {
      expect other.send(Server.reports.withdraw(lab.mantle, lab.agar, 1, "I disagree")) fails e
        and e.message == "Only its author can withdraw a report of harm."

      tab = other.open_tab("/areas/{lab.mantle}/patches/1")
      expect tab.texts(css(".reports h3")) == ["Blanching at 10 min"]
      expect tab.count(css(".reports button")) == 0
    }
  })
}

test "its author can withdraw a report once, even after a demotion" with scenarios {
  play(() => {
    lab = open_lab()
    lab.report(lab.anna, lab.patch(10))
    lab.head.send(Server.people.set_role(id_of(lab.head, "Anna"), :restorer))
    lab.withdraw(lab.anna, 1)
    expect lab.withdraw(lab.anna, 1) fails e
      and e.message == "You've already withdrawn this report."
  })
}

test "a report outlasts a power cut, and its author's leaving" with scenarios {
  play(() => {
    lab = open_lab()
    lab.report(lab.anna, lab.patch(10))
    power_loss()
    start([])
    lab.head.send(Server.people.set_disabled(id_of(lab.head, "Anna"), true))
    kept = lab.rosa.send(Server.reports.of_patch(lab.mantle, 1))
    expect kept.size == 1 and kept[0].author == "Anna" and kept[0].withdrawal is none
  })
}

test "a report whose reply is lost is filed once, and stays on record when it's withdrawn"
    with scenarios, test_tabs {
  play(() => {
    lab = open_lab()
    (_, number) = (lab.patch(5), lab.patch(10))
    tab = lab.anna.open_tab("/areas/{lab.mantle}/patches/{number}")
    tab.click("Report harm")
    tab.type("What do you see?", "pigment_loss")
    tab.type("Details", "Blue on the swab")
    tab.set_network(:lost_reply(1))
    tab.click("Send report")
    wait(10s)
    expect tab.texts(css(".reports h3")) == ["Pigment lifted at 10 min"]
    expect lab.rosa.send(Server.patches.in_area(lab.mantle)).map(it => it.standing_reports)
      == [0, 1]
    expect lab.rosa.send(Server.reports.of_patch(lab.mantle, 1)).is_empty()

    tab.click("Withdraw Pigment lifted at 10 min")
    tab.type("Your reason", " ")
    tab.click("Withdraw report")
    expect tab.is_visible("Give a reason, in up to 2,000 characters.")
    tab.type("Your reason", "It was overpaint")
    tab.click("Withdraw report")
    expect tab.is_visible("Blue on the swab")
    expect tab.texts(css(".retraction")) == ["Withdrawn by Anna on Mar 1, 2027: It was overpaint"]
    expect lab.rosa.send(Server.patches.one(lab.mantle, number)).standing_reports == 0
  })
}

test "a report and a rating give their times in 24 hours" with scenarios, test_tabs {
  play(() => {
    lab = open_lab()
    lab.rate(lab.patch(10), [:clean_enough])
    move_clock(5h + 5m)
    lab.report(lab.anna, 1)
    tab = lab.rosa.open_tab("/areas/{lab.mantle}/patches/1")
    expect tab.texts(css(".ratings small")) == ["Mar 1, 2027, 09:00"]
    expect tab.texts(css(".reports small")) == ["Anna · Mar 1, 2027, 14:05 · patch 1"]
  })
}

// ## On a cleaning

test "only a conservator reports on a cleaning, and only on one that was applied and finished"
    with scenarios {
  play(() => {
    lab = lab_with_treatment()
    lab.clean(10)
    expect lab.report_cleaning(lab.rosa, 1) fails e
      and e.message == "Only a conservator can inspect a cleaning."
    expect lab.report_cleaning(lab.anna, 2) fails e and e.kind is :not_found
    expect lab.report_cleaning(lab.anna, lab.start("Collar")) fails e
      and e.message == "That cleaning is still running. Finish it first."
    lab.finish(2, 0)
    expect lab.report_cleaning(lab.anna, 2) fails e and e.message == "That cleaning wasn't applied."
    expect lab.open_evidence().reports == 0
  })
}

test "a report on a cleaning is numbered with the others and rules out, but adds no step"
    with scenarios {
  play(() => {
    lab = lab_with_treatment()
    lab.clean(14)
    lab.report(lab.bruno, 3)
    lab.withdraw(lab.bruno, 1)
    lab.report_cleaning(lab.anna, 1)
    dossier = lab.rosa.send(Server.review.dossier(lab.mantle, lab.agar))
    expect dossier.filed.map(it => (it.number, it.minutes, it.subject))
      == [(2, 14, :cleaning(1, "Left hem")), (1, 20, :patch(3))]
    expect dossier.trial.steps.map(it => (it.minutes, it.verdict))
      == [(5, :not_clean), (10, :finding), (20, :ruled_out)]
    expect dossier.trial.ruled_out_from == 14 and dossier.treatment?.standing == :approved
  })
}

test "harm on a cleaning marks a step at its minutes, but doesn't keep one that's struck out"
    with scenarios {
  play(() => {
    lab = lab_with_treatment()
    lab.clean(10)
    lab.report_cleaning(lab.anna, 1)
    expect lab.rosa.send(Server.trials.in_area(lab.mantle))[0].steps[1].verdict == :harmed
    lab.head.send(Server.patches.strike_out(lab.mantle, 2, "Spoiled"))
    expect lab.rosa.send(Server.trials.in_area(lab.mantle))[0].steps
        .map(it => (it.minutes, it.verdict))
      == [(5, :not_clean), (20, :ruled_out)]
  })
}

test "a report on a cleaning makes a sign-off late, and leaves the patch with its number alone"
    with scenarios, test_tabs {
  play(() => {
    lab = lab_with_treatment()
    lab.rosa.send(Server.photos.add(lab.mantle, 1, picture()))
    lab.clean(25)
    lab.revoke()
    (tab, opened) =
      (lab.head.open_tab("/areas/{lab.mantle}/methods/{lab.agar}"), lab.open_evidence())
    lab.report_cleaning(lab.anna, 1)
    wait(2s)
    expect lab.head.send(Server.sign_offs.sign(lab.mantle, lab.agar, opened, "")) fails e
      and e.message.starts_with("Not signed: harm was reported")
    expect tab.is_disabled("Sign off 10 min")
    expect tab.texts(css(".reports :is(.badge, small)"))
      == ["New", "Anna · Mar 1, 2027, 09:00 · cleaning 1, Left hem"]
    expect tab.texts(css(".news p")) == ["Anna: Blanching at 25 min on cleaning 1, Left hem"]
    tab.click("I've read what's new")
    tab.click("Sign off 10 min")
    expect tab.texts(css(".standing")) == ["Approved"]

    expect lab.rosa.send(Server.patches.one(lab.mantle, 1)).standing_reports == 0
    expect lab.rosa.send(Server.reports.of_patch(lab.mantle, 1)).is_empty()
    photo = copy lab.rosa.send(Server.photos.of_patch(lab.mantle, 1))[0]
    expect photo.may_remove
    lab.rosa.send(Server.photos.remove(lab.mantle, 1, photo.id))
  })
}

// ## On a cleaning that a correction overtakes

fn about_to_report(lab: Lab) -> BrowserTab {
  tab = open_cleaning(lab, lab.anna)
  tab.click("Report harm")
  tab.type("What do you see?", "salts")
  tab.type("Details", "Along the fold")
  tab
}

fn on_record(lab: Lab) -> List<(Int, Text)> {
  lab.inspect().filed.map(it => (it.minutes, it.description))
}

fn rules_out(tab: BrowserTab, minutes: Int) -> Bool {
  tab.has_text(css("dialog"), "This rules out Agar on this area for {minutes} min or longer.")
}

const not_on_record = "Not saved: no harm is on record yet"

test "a report is refused at first if its cleaning has been corrected, connected or not"
    with scenarios, test_tabs {
  play(() => {
    lab = lab_with_treatment()
    lab.clean(10)
    tab = about_to_report(lab)
    minutes: RealMinutes = each(12, 8)
    if each(false, true) {
      tab.set_network(:offline)
      tab.click("Send report")
      lab.correct(lab.rosa, minutes)
      tab.set_network(:ok)
    } else {
      lab.correct(lab.rosa, minutes)
      wait(2s)
      tab.click("Send report")
    }

    wait(10s)
    expect on_record(lab).is_empty() and lab.standings() == [:approved]
    expect tab.has_text(css("dialog"), not_on_record) and rules_out(tab, minutes)
    expect tab.value("What do you see?") == "salts" and tab.value("Details") == "Along the fold"

    tab.click("Send report")
    expect on_record(lab) == [(minutes, "Along the fold")]
    expect lab.standings() == [if minutes == 8 { :halted } else { :approved }]
  })
}

test "a refusal shows the new figure by itself, and a later correction refuses the report again"
    with scenarios, test_tabs {
  play(() => {
    lab = lab_with_treatment()
    lab.clean(10)
    tab = about_to_report(lab)
    stop_telling(lab, tab)
    for seen, minutes in [12, 14] {
      lab.correct(lab.rosa, minutes, seen: seen)
      tab.click("Send report")
      wait(20s)
      expect tab.has_text(css("dialog"), not_on_record) and rules_out(tab, minutes)
    }

    expect on_record(lab).is_empty()
  })
}

test "a report is saved at once if its cleaning's minutes have come back"
    with scenarios, test_tabs {
  play(() => {
    lab = lab_with_treatment()
    lab.clean(10)
    tab = about_to_report(lab)
    for seen, minutes in [12, 10] {
      lab.correct(lab.rosa, minutes, seen: seen)
      wait(2s)
    }

    tab.click("Send report")
    expect on_record(lab) == [(10, "Along the fold")]
  })
}

test "a report that's being typed outlasts a correction to 0" with scenarios, test_tabs {
  play(() => {
    lab = lab_with_treatment()
    lab.clean(45)
    tab = about_to_report(lab)
    lab.correct(lab.rosa, 0)
    wait(2s)
    tab.click("Send report")
    expect tab.is_visible("That cleaning wasn't applied.")
    expect tab.has_text(css("dialog"), "This cleaning is now on record as not applied.")

    lab.correct(lab.rosa, 10, seen: 1)
    wait(2s)
    tab.click("Send report")
    expect on_record(lab).is_empty() and rules_out(tab, 10)
    wait(1s)
    tab.click("Send report")
    expect on_record(lab) == [(10, "Along the fold")]
  })
}

test "a refusal at 0 leaves a report's figure alone, so it's saved once that has come back"
    with scenarios, test_tabs {
  play(() => {
    lab = lab_with_treatment()
    lab.clean(10)
    tab = about_to_report(lab)
    lab.correct(lab.rosa, 0)
    wait(2s)
    tab.click("Send report")
    expect tab.is_visible("That cleaning wasn't applied.")

    lab.correct(lab.rosa, 10, seen: 1)
    wait(2s)
    expect rules_out(tab, 10)
    tab.click("Send report")
    expect on_record(lab) == [(10, "Along the fold")] and lab.standings() == [:halted]
  })
}
