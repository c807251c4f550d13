import test_tabs { BrowserTab, css }
import server/scenarios { TestClient, move_clock, wait }
import ./lab { Lab, lab_with_recall, lab_with_treatment }
import ./main { play }
import ./tabs { check_button, doubts, go_back_with_no_signal, open_cleaning, stop_telling }

test "a conservator reports harm on a cleaning, and the area's screen shows what follows"
    with scenarios, test_tabs {
  play(() => {
    lab = lab_with_treatment()
    for minutes in [8, 10, 14, 25] { lab.clean(minutes) }
    tab = lab.anna.open_tab("/areas/{lab.mantle}")
    tab.click("Cleaning 3")
    tab.click("Report harm")
    expect tab.is_visible("Report harm on cleaning 3, Left hem")
    expect tab.has_text(css("dialog"), "This rules out Agar on this area for 14 min or longer.")
    tab.type("What do you see?", "pigment_loss")
    tab.click("Send report")
    expect doubts(tab) == ["Harm reported"]
    expect tab.texts(css(".harm .reports :is(h3, a)"))
      == ["Pigment lifted at 14 min", "cleaning 3, Left hem"]

    tab.click("Mantle")
    expect tab.has_text(css(".summary"), "Harm rules out 14 min or longer.")
    expect tab.texts(css(".verdict")) == ["Not clean enough", "Gentlest that works", "Ruled out"]
    expect tab.texts(css(".cleanings :is(a, .doubt)"))
      == ["Cleaning 4", "Needs checking", "Cleaning 3", "Harm reported", "Cleaning 2", "Cleaning 1"]

    tab.click("Cleaning 4")
    expect tab.texts(css(".recall a")) == ["cleaning 3, Left hem"]
      and tab.is_visible("No harm has been reported.")
  })
}

test "nothing is offered to a restorer, or on a cleaning that's running or wasn't applied"
    with scenarios, test_tabs {
  play(() => {
    lab = lab_with_treatment()
    for minutes in [10, 0] { lab.clean(minutes) }
    _ = lab.start("Collar")
    lab.report(lab.anna, 2)
    number = each(1, 2, 3)
    tab = open_cleaning(lab, if number == 1 { lab.rosa } else { lab.anna }, number)
    expect not tab.is_visible("Report harm") and not tab.is_visible(check_button())
    expect tab.is_visible(["Needs checking", "Not applied", "Take it off now"][number - 1])
  })
}

test "a check covers only the reports that its author was shown" with scenarios, test_tabs {
  play(() => {
    lab = lab_with_recall()
    move_clock(5h)
    (tab, behind) = (open_cleaning(lab, lab.carla), open_cleaning(lab, lab.bruno))
    stop_telling(lab, behind)
    tab.click(check_button())
    expect doubts(tab).is_empty() and lab.to_check() == [2]

    lab.report(lab.anna, 1)
    expect lab.to_check() == [1, 2] and behind.texts(css(".recall h3")) == ["Blanching at 10 min"]
    behind.click(check_button())
    expect behind.has_text(css(".recall .alert"), "Your check is saved, but more harm")
    expect doubts(behind) == ["Needs checking"]
      and behind.texts(css(".recall h3")) == ["Blanching at 5 min"]
    expect behind.texts(css(".checks small"))
      == ["Carla · Mar 1, 2027, 14:00", "Bruno · Mar 1, 2027, 14:00"]

    lab.withdraw(lab.anna, 2)
    expect lab.to_check() == [2]
  })
}

test "a report that appears while the screen is open stops the next press"
    with scenarios, test_tabs {
  play(() => {
    lab = lab_with_recall()
    tab = open_cleaning(lab, lab.bruno)
    lab.report(lab.anna, 1)
    wait(2s)
    tab.click(check_button())
    expect lab.to_check() == [1, 2] and tab.count(css(".checks")) == 0
    wait(2s)
    tab.click(check_button())
    expect lab.to_check() == [2]
  })
}

// ## Reports that come after the screen was opened

const is_unread = "Not saved: there's a new report to read."

// Bruno's report on patch 2 recalls cleaning 1, and this tab has opened that from the round.
pub fn opened_from_round(lab: Lab, conservator: TestClient) -> BrowserTab {
  lab.clean(10)
  lab.report(lab.bruno, 2)
  tab = conservator.open_tab("/inspect")
  tab.click("Check cleaning 1 of Mantle")
  tab
}

fn checks_saved(lab: Lab) -> Int { lab.inspect().checks.size }

fn expect_only_second_press_saved(lab: Lab, tab: BrowserTab) {
  wait(5s)
  before = checks_saved(lab)
  tab.click(check_button())
  wait(1s)
  expect checks_saved(lab) == before and lab.to_check() == [1]
  expect tab.has_text(css(".recall"), is_unread)
  expect tab.texts(css(".recall li:has(.badge) a")) == ["patch 1"]
  tab.click(check_button())
  expect checks_saved(lab) == before + 1 and lab.to_check().is_empty()
}

test "a new report stops the next press, though the cleaning needed no check for a while"
    with scenarios, test_tabs {
  play(() => {
    lab = lab_with_treatment()
    tab = opened_from_round(lab, lab.anna)
    if each(true, false) { lab.withdraw(lab.bruno, 1) } else { lab.check(lab.carla, 1, [1]) }
    wait(2s)
    expect doubts(tab).is_empty()
    lab.report(lab.bruno, 1)
    expect_only_second_press_saved(lab, tab)
  })
}

test "after Back or a reload, the first press is stopped just if a report has come"
    with scenarios, test_tabs {
  play(() => {
    lab = lab_with_treatment()
    tab = opened_from_round(lab, lab.anna)
    (is_back, has_come) = (each(true, false), each(true, false))
    if is_back { go_back_with_no_signal(tab) }
    if has_come { lab.report(lab.bruno, 1) }
    if is_back { tab.set_network(:ok) } else { tab.reload() }
    if has_come { return expect_only_second_press_saved(lab, tab) }

    wait(5s)
    tab.click(check_button())
    expect lab.to_check().is_empty()
  })
}

test "the second half of a double press doesn't get past a new report" with scenarios, test_tabs {
  play(() => {
    lab = lab_with_treatment()
    tab = opened_from_round(lab, lab.anna)
    lab.report(lab.bruno, 1)
    wait(2s)
    if each(true, false) {
      tab.double_click(check_button())
    } else {
      tab.press_in(check_button(), "enter")
      tab.press("enter")
    }

    wait(2s)
    expect tab.has_text(css(".recall"), is_unread) and checks_saved(lab) == 0
  })
}

test "a withdrawal from the reports on an open screen stops the next press too"
    with scenarios, test_tabs {
  play(() => {
    lab = lab_with_treatment()
    tab = opened_from_round(lab, lab.anna)
    lab.report(lab.bruno, 1)
    wait(2s)
    if each(false, true) {
      tab.click("Mantle")
      tab.click("Cleaning 1")
    }

    lab.withdraw(lab.bruno, 2)
    wait(2s)
    tab.click(check_button())
    expect tab.has_text(css(".recall"), "Not saved: the reports have changed.")
    wait(1s)
    tab.click(check_button())
    expect checks_saved(lab) == 1
  })
}

test "following a link to the cleaning opens it afresh" with scenarios, test_tabs {
  play(() => {
    lab = lab_with_treatment()
    tab = opened_from_round(lab, lab.anna)
    tab.click("Mantle")
    lab.report(lab.bruno, 1)
    wait(2s)
    tab.click("Cleaning 1")
    tab.click(check_button())
    expect lab.to_check().is_empty()
  })
}
