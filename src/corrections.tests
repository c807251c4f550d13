import test_tabs { BrowserTab, css }
import server/scenarios { TestClient, becomes_true, kill, move_clock, start, wait }
import ./cleanings
import ./lab { Lab, invited, lab_with_treatment }
import ./main { play }
import ./tabs { open_cleaning, stop_telling }

fn minutes_now(lab: Lab) -> Int? { lab.inspect().cleaning.finish?.minutes }

test "only whoever finished a cleaning, or the head, corrects it, and not while it's running"
    with scenarios {
  play(() => {
    (lab, remo) = (lab_with_treatment(), invited("Remo"))
    _ = lab.start("Left hem")
    expect lab.correct(lab.head, 12) fails e
      and e.message == "That cleaning is still running. Finish it first."
    expect lab.correct(lab.head, 12, cleaning: 2) fails e and e.kind is :not_found

    remo.send(Server.cleanings.finish(lab.mantle, 1, 10))
    for other in [copy lab.rosa, copy lab.anna] {
      expect lab.correct(other, 12) fails e and e.kind is :forbidden
    }

    lab.correct(remo, 12)
    lab.correct(lab.head, 9, seen: 1)
    lab.correct(remo, 11, seen: 2)
    expect minutes_now(lab) == 11 and lab.inspect().cleaning.finish?.by == "Remo"
    expect lab.finish(1, 5) fails e
      and e.message == "Not saved: Remo has already finished this cleaning, at 11 min (corrected)."
  })
}

test "a correction has to change the figure, and follow all the others" with scenarios {
  play(() => {
    lab = lab_with_treatment()
    lab.clean(45)
    expect lab.correct(lab.rosa, 45) fails e and e.message == "It's already on record as 45 min."
    lab.correct(lab.head, 12)
    expect lab.correct(lab.rosa, 12, seen: 1) fails e and e.kind is :invalid
    lab.correct(lab.head, 45, seen: 1)
    for seen in [-1, 0, 1, 3] {
      expect lab.correct(lab.rosa, 10, seen: seen) fails e and e.code == "changed_elsewhere"
    }

    expect minutes_now(lab) == 45
  })
}

test "a cleaning that's corrected to 0 wasn't applied, and one that's corrected from 0 was"
    with scenarios {
  play(() => {
    lab = lab_with_treatment()
    for minutes in [10, 0] { lab.clean(minutes) }
    lab.correct(lab.rosa, 0)
    lab.correct(lab.rosa, 14, cleaning: 2)
    lab.report(lab.anna, 1)
    expect lab.to_check() == [2]
    expect lab.check(lab.anna, 1, [1]) fails e and e.message == "That cleaning wasn't applied."
    expect lab.report_cleaning(lab.anna, 1) fails e and e.message == "That cleaning wasn't applied."
    lab.check(lab.anna, 2, [1])
    expect lab.to_check().is_empty()
  })
}

test "a cleaning keeps its minutes while a report on it stands, and a new report has the new ones"
    with scenarios {
  play(() => {
    lab = lab_with_treatment()
    lab.clean(45)
    lab.report_cleaning(lab.anna, 1)
    for minutes in [0, 10, 60] {
      expect lab.correct(lab.head, minutes) fails e and e.message.contains("a report of harm")
    }

    lab.withdraw(lab.anna, 1)
    lab.correct(lab.rosa, 10)
    expect lab.standings() == [:approved]
    lab.report_cleaning(lab.anna, 1)
    expect lab.inspect().filed.map(it => (it.minutes, it.withdrawal is none))
      == [(10, true), (45, false)]
    expect lab.standings() == [:halted]
  })
}

// ## On the screens

fn left_on(tab: BrowserTab) -> List<Text> { tab.texts(css(".left-on")) }

fn figures_on(tab: BrowserTab) -> List<Text> { tab.texts(css("aside .figures strong")) }

test "open screens follow a correction, and still have it after a restart"
    with scenarios, test_tabs {
  play(() => {
    lab = lab_with_treatment()
    _ = lab.start("Left hem")
    move_clock(45m)
    lab.finish(1, 45)
    move_clock(5m)
    (area, own) = (lab.bruno.open_tab("/areas/{lab.mantle}"), open_cleaning(lab, lab.carla))
    expect left_on(area) == ["45 min Overran"] and figures_on(own).is_empty()

    lab.rosa.send(Server.corrections.add(lab.mantle, 1, Seen.of(0), 10, "Saved late"))
    wait(2s)
    if each(false, true) {
      kill()
      start([])
      area.reload()
      own.reload()
    }

    expect area.texts(css(".cleanings tbody td")).join("|")
      == "Cleaning 1|Left hem|Agar|10 min|10 min Corrected|Rosa Mar 1, 2027, 09:00|Rosa Mar 1, 2027, 09:45"
    expect left_on(own) == ["10 min Corrected"]
    expect own.texts(css(".figures li > *")) == [
      "45 min",
      "First saved by Rosa · Mar 1, 2027, 09:45",
      "10 min",
      "Corrected by Rosa · Mar 1, 2027, 09:50",
      "Saved late",
    ]
  })
}

test "\"Overran\" and \"Not applied\" go by the latest figure, which is marked even if it's the first again"
    with scenarios, test_tabs {
  play(() => {
    lab = lab_with_treatment()
    for minutes in [10, 0, 10, 10] { lab.clean(minutes) }
    lab.correct(lab.rosa, 0)
    lab.correct(lab.rosa, 14, cleaning: 2)
    for seen, minutes in [12, 9, 10] { lab.correct(lab.rosa, minutes, seen: seen, cleaning: 3) }
    tab = lab.bruno.open_tab("/areas/{lab.mantle}")
    expect left_on(tab)
      == ["10 min", "10 min Corrected", "14 min Overran Corrected", "Not applied Corrected"]
    tab.click("Cleaning 3")
    expect figures_on(tab) == ["10 min", "12 min", "9 min", "10 min"]
  })
}

test "a correction puts a cleaning in every round or takes it out, and lifts no halt"
    with scenarios, test_tabs {
  play(() => {
    lab = lab_with_treatment()
    for minutes in [1, 10] { lab.clean(minutes) }
    lab.report(lab.anna, 2)
    rounds = [lab.anna.open_tab("/inspect"), lab.bruno.open_tab("/inspect")]
    cards = lab.rosa.open_tab("/")
    expect lab.to_check() == [2]

    lab.correct(lab.rosa, 10)
    wait(2s)
    for tab in rounds { expect left_on(tab) == ["10 min Corrected", "10 min"] }
    expect cards.texts(css(".to-check, .standing"))
      == ["2 cleanings need checking", "Halted: do not use"]

    lab.correct(lab.rosa, 4, cleaning: 2)
    wait(2s)
    for tab in rounds { expect left_on(tab) == ["10 min Corrected"] }
    expect lab.to_check() == [1]
    expect cards.texts(css(".to-check, .standing"))
      == ["1 cleaning needs checking", "Halted: do not use"]
  })
}

test "a cleaning that's corrected upwards keeps its check, and is recalled by what that didn't cover"
    with scenarios, test_tabs {
  play(() => {
    lab = lab_with_treatment()
    lab.clean(10)
    for patch in [2, 3] { lab.report(lab.anna, patch) }
    tab = open_cleaning(lab, lab.bruno)
    expect tab.texts(css(".recall a")) == ["patch 2"]
    tab.click("Checked, no harm")
    expect lab.to_check().is_empty()

    lab.correct(lab.rosa, 25)
    wait(2s)
    expect tab.texts(css(".doubt, .recall a")) == ["Needs checking", "patch 3"]
    expect tab.texts(css(".checks small")) == ["Bruno · Mar 1, 2027, 09:00"]
  })
}

// ## In the dialog

fn about_to_correct(
  lab: Lab,
  author: TestClient,
  minutes: Str,
  reason: Str = "Saved late",
) -> BrowserTab {
  tab = open_cleaning(lab, author)
  tab.click("Correct the minutes")
  tab.type("Minutes it stayed on", minutes)
  tab.type("Your reason", reason)
  tab
}

fn typed_in(tab: BrowserTab) -> (Text, Text) {
  (tab.value("Minutes it stayed on"), tab.value("Your reason"))
}

fn to_replace(tab: BrowserTab) -> List<Text> { tab.texts(css("dialog .figures strong")) }

const is_stale = "Not saved: the minutes have been corrected since you opened this. Read the new figure, and save again if it's still wrong."

test "a correction is only offered to whoever finished the cleaning, and to the head"
    with scenarios, test_tabs {
  play(() => {
    (lab, remo) = (lab_with_treatment(), invited("Remo"))
    _ = lab.start("Left hem")
    tabs =
      [copy lab.rosa, copy lab.anna, copy remo, copy lab.head].map(it => open_cleaning(lab, it))
    expect not tabs.any(tab => tab.is_visible("Correct the minutes"))
    remo.send(Server.cleanings.finish(lab.mantle, 1, 10))
    wait(2s)
    expect tabs.map(tab => tab.is_visible("Correct the minutes")) == [false, false, true, true]

    for (author, minutes) in [(copy remo, "12"), (copy lab.head, "9"), (copy remo, "11")] {
      about_to_correct(lab, author, minutes).click("Save correction")
    }

    wait(2s)
    expect figures_on(tabs[0]) == ["10 min", "12 min", "9 min", "11 min"]
    expect left_on(tabs[0]) == ["11 min Overran Corrected"]
    expect tabs[0].texts(css(".figures small")).map(it => Text(it.cut_text(" · ").0)) == [
      "First saved by Remo",
      "Corrected by Remo",
      "Corrected by Head conservator",
      "Corrected by Remo",
    ]
  })
}

test "a correction takes other whole minutes, up to a week's worth, and a reason"
    with scenarios, test_tabs {
  play(() => {
    lab = lab_with_treatment()
    lab.clean(10)
    tab = about_to_correct(lab, lab.rosa, "10")
    tab.click("Save correction")
    expect tab.is_visible("It's already on record as 10 min.")
    for unfit in ["-1", "1.5", "10081"] {
      tab.type("Minutes it stayed on", unfit)
      tab.click("Save correction")
      expect tab.attribute("Minutes it stayed on", "aria-invalid") == "true"
    }

    tab.type("Minutes it stayed on", "12")
    for unfit in [" ".repeat(2), "x".repeat(2_001)] {
      tab.type("Your reason", unfit)
      tab.click("Save correction")
      expect tab.is_visible("Give a reason, in up to 2,000 characters.")
    }

    expect left_on(tab) == ["10 min"] and lab.inspect().figures.size == 1

    // A lost reply doesn't save it twice, or have it refused for following itself.
    tab.type("Minutes it stayed on", "10080")
    tab.type("Your reason", "é".repeat(2_000))
    tab.set_network(:lost_reply(1), only: "/_calls/corrections/add")
    tab.click("Save correction")
    expect becomes_true(10s, () => tab.is_visible("Cleaning 1 is corrected to 10080 min."))
    expect lab.inspect().figures.map(it => (it.minutes, it.reason))
      == [(10, none), (10_080, some("é".repeat(2_000)))]
  })
}

test "a correction is refused at first, and keeps what was typed, if another came in between"
    with scenarios, test_tabs {
  play(() => {
    lab = lab_with_treatment()
    lab.clean(45)
    tab = about_to_correct(lab, lab.rosa, "10")
    if each(false, true) { stop_telling(lab, tab) }
    between: List<RealMinutes> = each([12], [12, 45])
    for seen, minutes in between { lab.correct(lab.head, minutes, seen: seen) }
    wait(2s)
    expect tab.has_text(css("dialog .figures"), "First saved by Rosa")

    tab.click("Save correction")
    expect becomes_true(40s, () => tab.is_visible(is_stale))
    expect typed_in(tab) == ("10", "Saved late")
      and to_replace(tab) == ["{between[between.size - 1]} min"]
      and tab.has_text(css("dialog .figures"), "Corrected by Head conservator")

    tab.click("Save correction")
    expect figures_on(tab) == ["45 min"] + between.map(it => "{it} min") + ["10 min"]
  })
}

test "a correction that comes after a refusal refuses the next save too" with scenarios, test_tabs {
  play(() => {
    lab = lab_with_treatment()
    lab.clean(45)
    tab = about_to_correct(lab, lab.rosa, "10")
    for seen, minutes in [12, 14] {
      lab.correct(lab.head, minutes, seen: seen)
      wait(2s)
      tab.click("Save correction")
      expect tab.is_visible(is_stale) and to_replace(tab) == ["{minutes} min"]
    }

    expect minutes_now(lab) == 14
  })
}

test "a report on the cleaning takes the button away, and refuses a dialog that's open"
    with scenarios, test_tabs {
  play(() => {
    lab = lab_with_treatment()
    lab.clean(45)
    tab = about_to_correct(lab, lab.rosa, "10")
    lab.report_cleaning(lab.anna, 1)
    wait(2s)
    tab.click("Save correction")
    expect tab.has_text(css("dialog"), "Not saved: a report of harm stands on this cleaning.")
    expect typed_in(tab) == ("10", "Saved late")

    tab.click("Cancel")
    expect not tab.is_visible("Correct the minutes")
      and tab.has_text(css("aside .alert"), "ask its author to withdraw it")
    lab.withdraw(lab.anna, 1)
    expect becomes_true(2s, () => tab.is_visible("Correct the minutes"))
  })
}
