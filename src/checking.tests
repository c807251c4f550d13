// "Checked, no harm": who may say so, which reports it covers, and when a press is stopped.
import random
import test_tabs { BrowserTab, css }
import server/scenarios { TestClient, becomes_true, move_clock, wait }
import ./lab { Lab, invited, lab_with_recall, lab_with_treatment }
import ./main { play }
import ./tabs {
  check_button, doubts, go_back_with_no_signal, open_cleaning, sign_in_by_form, stop_telling,
}

test "a check is a conservator's, and can't be made ahead of its cleaning or its report"
    with scenarios {
  play(() => {
    lab = lab_with_treatment()
    _ = lab.start("Left hem")
    lab.report(lab.anna, 2)
    expect lab.check(lab.anna, 1, [1]) fails e and e.kind is :invalid
    lab.finish(1, 10)
    expect lab.check(lab.rosa, 1, [1]) fails e and e.kind is :forbidden
    expect lab.check(lab.anna, 1, [1, 2]) fails e and e.message == "There's no such report."
    expect lab.to_check() == [1]
    lab.check(lab.bruno, 1, [1])
    expect lab.to_check().is_empty() and lab.standings() == [:halted]
  })
}

test "a check covers only the reports that its author was shown" with scenarios, test_tabs {
  play(() => {
    lab = lab_with_recall()
    move_clock(5h)
    (tab, behind) = (open_cleaning(lab, lab.carla), open_cleaning(lab, lab.bruno))
    stop_telling(lab, behind)
    tab.click(check_button())
    expect doubts(tab).is_empty() and lab.to_check() == [2]

    lab.report(lab.anna, 1)
    expect lab.to_check() == [1, 2] and behind.texts(css(".recall h3")) == ["Blanching at 10 min"]
    behind.click(check_button())
    expect behind.has_text(css(".recall .alert"), "Your check is saved, but more harm")
    expect doubts(behind) == ["Needs checking"]
      and behind.texts(css(".recall h3")) == ["Blanching at 5 min"]
    expect behind.texts(css(".checks small"))
      == ["Carla · Mar 1, 2027, 14:00", "Bruno · Mar 1, 2027, 14:00"]

    lab.withdraw(lab.anna, 2)
    expect lab.to_check() == [2]
  })
}

test "a report that appears while the screen is open stops the next press"
    with scenarios, test_tabs {
  play(() => {
    lab = lab_with_recall()
    tab = open_cleaning(lab, lab.bruno)
    lab.report(lab.anna, 1)
    wait(2s)
    tab.click(check_button())
    expect lab.to_check() == [1, 2] and tab.count(css(".checks")) == 0
    wait(2s)
    tab.click(check_button())
    expect lab.to_check() == [2]
  })
}

// ## Reports that come after the screen was opened

const is_unread = "Not saved: there's a new report to read."

// Bruno's report on patch 2 recalls cleaning 1, and this tab has opened that from the round.
fn opened_from_round(lab: Lab, conservator: TestClient) -> BrowserTab {
  lab.clean(10)
  lab.report(lab.bruno, 2)
  tab = conservator.open_tab("/inspect")
  tab.click("Check cleaning 1 of Mantle")
  tab
}

fn checks_saved(lab: Lab) -> Int { lab.inspect().checks.size }

fn expect_only_second_press_saved(lab: Lab, tab: BrowserTab, new: Str = "patch 1") {
  wait(5s)
  before = checks_saved(lab)
  tab.click(check_button())
  wait(1s)
  expect checks_saved(lab) == before and lab.to_check() == [1]
  expect tab.has_text(css(".recall"), is_unread)
  expect tab.texts(css(".recall li:has(.badge) a")) == [new]
  tab.click(check_button())
  expect checks_saved(lab) == before + 1 and lab.to_check().is_empty()
}

test "a new report stops the next press, though the cleaning needed no check for a while"
    with scenarios, test_tabs {
  play(() => {
    lab = lab_with_treatment()
    tab = opened_from_round(lab, lab.anna)
    if each(true, false) { lab.withdraw(lab.bruno, 1) } else { lab.check(lab.carla, 1, [1]) }
    wait(2s)
    expect doubts(tab).is_empty()
    lab.report(lab.bruno, 1)
    expect_only_second_press_saved(lab, tab)
  })
}

test "after Back or a reload, the first press is stopped just if a report has come"
    with scenarios, test_tabs {
  play(() => {
    lab = lab_with_treatment()
    tab = opened_from_round(lab, lab.anna)
    (is_back, has_come) = (each(true, false), each(true, false))
    if is_back { go_back_with_no_signal(tab) }
    if has_come { lab.report(lab.bruno, 1) }
    if is_back { tab.set_network(:ok) } else { tab.reload() }
    if has_come { return expect_only_second_press_saved(lab, tab) }

    wait(5s)
    tab.click(check_button())
    expect lab.to_check().is_empty()
  })
}

test "the second half of a double press doesn't get past a new report" with scenarios, test_tabs {
  play(() => {
    lab = lab_with_treatment()
    tab = opened_from_round(lab, lab.anna)
    lab.report(lab.bruno, 1)
    wait(2s)
    if each(true, false) {
      tab.double_click(check_button())
    } else {
      tab.press_in(check_button(), "enter")
      tab.press("enter")
    }

    wait(2s)
    expect tab.has_text(css(".recall"), is_unread) and checks_saved(lab) == 0
  })
}

test "a withdrawal from the reports on an open screen stops the next press too"
    with scenarios, test_tabs {
  play(() => {
    lab = lab_with_treatment()
    tab = opened_from_round(lab, lab.anna)
    lab.report(lab.bruno, 1)
    wait(2s)
    if each(false, true) {
      tab.click("Mantle")
      tab.click("Cleaning 1")
    }

    lab.withdraw(lab.bruno, 2)
    wait(2s)
    tab.click(check_button())
    expect tab.has_text(css(".recall"), "Not saved: the reports have changed.")
    wait(1s)
    tab.click(check_button())
    expect checks_saved(lab) == 1
  })
}

test "following a link to the cleaning opens it afresh" with scenarios, test_tabs {
  play(() => {
    lab = lab_with_treatment()
    tab = opened_from_round(lab, lab.anna)
    tab.click("Mantle")
    lab.report(lab.bruno, 1)
    wait(2s)
    tab.click("Cleaning 1")
    tab.click(check_button())
    expect lab.to_check().is_empty()
  })
}

test "each cleaning's screen keeps to its own opening" with scenarios, test_tabs {
  play(() => {
    lab = lab_with_recall()
    tab = lab.bruno.open_tab("/inspect")
    tab.click("Check cleaning 1 of Mantle")
    tab.click("Back to my round")
    lab.report(lab.anna, 1)
    wait(2s)
    tab.click("Check cleaning 2 of Mantle")
    tab.click(check_button())
    expect lab.to_check() == [1]

    for _ in 0..2 { tab.back() }
    expect_only_second_press_saved(lab, tab)
  })
}

test "a report is new if the screen opened with \"Harm reported\", and so didn't list it"
    with scenarios, test_tabs {
  play(() => {
    lab = lab_with_treatment()
    lab.clean(10)
    lab.report(lab.bruno, 2)
    lab.report_cleaning(lab.bruno, 1)
    tab = lab.anna.open_tab("/areas/{lab.mantle}")
    tab.click("Cleaning 1")
    expect doubts(tab) == ["Harm reported"]

    lab.withdraw(lab.bruno, 2)
    wait(2s)
    expect doubts(tab) == ["Needs checking"]
    expect tab.texts(css(".recall li:has(.badge) :is(.badge, a)")) == ["New", "patch 2"]
    expect_only_second_press_saved(lab, tab, new: "patch 2")
  })
}

test "a report that comes and is withdrawn stops a press only if it was drawn"
    with scenarios, test_tabs {
  play(() => {
    lab = lab_with_treatment()
    tab = opened_from_round(lab, lab.anna)
    is_drawn = each(false, true)
    if not is_drawn { tab.set_network(:offline) }
    lab.report(lab.bruno, 1)
    wait(2s)
    lab.withdraw(lab.bruno, 2)
    tab.set_network(:ok)
    wait(10s)
    tab.click(check_button())
    wait(1s)
    expect checks_saved(lab) == if is_drawn { 0 } else { 1 }
  })
}

// ## Random histories of an open screen

type Event =
  | report
  | withdrawal
  | colleagues_check
  | correction
  | reload
  | away_and_back
  | back_with_no_signal
  | link_with_no_signal
  | session_end
  | link_to_it
  | press

// The reports that a press would cover now.
fn to_cover(lab: Lab) -> List<Int> { lab.inspect().recalled_by.map(it => it.number) }

test "a press covers only reports that were there at the opening, or that stopped an earlier press" (
  seed: u32,
) with scenarios, test_tabs {
  set_time_limit(3m)
  play(() => {
    var rng = random.new(seed)
    (lab, dario) = (lab_with_treatment(), invited("Dario", :conservator))
    tab = opened_from_round(lab, dario)
    tab.set_storage_full(rng.below(4) == 0)
    var read = to_cover(lab), corrected = 0
    for _ in 0..14 {
      recalling = to_cover(lab)
      event = Event.all[rng.below(Event.all.size)]
      match event {
        :report => {}
        :withdrawal => if recalling.last() is some(oldest) { lab.withdraw(lab.bruno, oldest) }
        :colleagues_check => lab.check(lab.carla, 1, recalling)
        :correction => {
          lab.correct(lab.rosa, if corrected % 2 == 0 { 25 } else { 10 }, seen: corrected)
          corrected += 1
        }
        :reload => tab.reload()
        :away_and_back => {
          tab.click("Mantle")
          tab.back()
        }
        :back_with_no_signal => go_back_with_no_signal(tab)
        :link_with_no_signal => {
          go_back_with_no_signal(tab)
          tab.click("Mantle")
        }
        :session_end => {
          lab.end_session("Dario")
          expect becomes_true(1m, () => tab.is_visible("Your session has ended."))
          if rng.below(2) == 0 { tab.reload() }
          sign_in_by_form(tab, "Dario", "a-password")
        }
        :link_to_it => {
          tab.click("Mantle")
          tab.click("Cleaning 1")
          read = recalling
        }
        :press => {}
      }

      if event is :report or rng.below(3) == 0 { lab.report(lab.bruno, 1 + rng.below(3)) }
      tab.set_network(:ok)
      wait(3s)
      if event is :link_with_no_signal {
        tab.back()
        wait(3s)
      }

      shown = to_cover(lab)
      if shown.is_empty() or not (event is :press or rng.below(3) == 0) { continue }
      tab.click(check_button())
      wait(1s)
      if not shown.all(number => read.has(number)) { expect to_cover(lab) == shown }
      read.extend(shown)
    }

    // One press at most is stopped.
    for _ in 0..2 {
      if not to_cover(lab).is_empty() { tab.click(check_button()) }
      wait(1s)
    }

    expect lab.to_check().is_empty()
  })
}
