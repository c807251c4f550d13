// Plays random histories of a cleaning's open screen, and looks at what "Checked, no harm" covers.
import random
import test_tabs
import server/scenarios { becomes_true, wait }
import ./inspections { opened_from_round }
import ./lab { Lab, invited, lab_with_treatment }
import ./main { play }
import ./tabs { check_button, go_back_with_no_signal, sign_in_by_form }

type Event =
  | report
  | withdrawal
  | colleagues_check
  | correction
  | reload
  | away_and_back
  | back_with_no_signal
  | link_with_no_signal
  | session_end
  | link_to_it
  | press

// The reports that a press would cover now.
fn to_cover(lab: Lab) -> List<Int> { lab.inspect().recalled_by.map(it => it.number) }

test "a press covers only reports that were there at the opening, or that stopped an earlier press" (
  seed: u32,
) with scenarios, test_tabs {
  set_time_limit(3m)
  play(() => {
    var rng = random.new(seed)
    (lab, dario) = (lab_with_treatment(), invited("Dario", :conservator))
    tab = opened_from_round(lab, dario)
    tab.set_storage_full(rng.below(4) == 0)
    var read = to_cover(lab), corrected = 0
    for _ in 0..14 {
      recalling = to_cover(lab)
      event = Event.all[rng.below(Event.all.size)]
      match event {
        :report => {}
        :withdrawal => if recalling.last() is some(oldest) { lab.withdraw(lab.bruno, oldest) }
        :colleagues_check => lab.check(lab.carla, 1, recalling)
        :correction => {
          lab.correct(lab.rosa, if corrected % 2 == 0 { 25 } else { 10 }, seen: corrected)
          corrected += 1
        }
        :reload => tab.reload()
        :away_and_back => {
          tab.click("Mantle")
          tab.back()
        }
        :back_with_no_signal => go_back_with_no_signal(tab)
        :link_with_no_signal => {
          go_back_with_no_signal(tab)
          tab.click("Mantle")
        }
        :session_end => {
          lab.end_session("Dario")
          expect becomes_true(1m, () => tab.is_visible("Your session has ended."))
          if rng.below(2) == 0 { tab.reload() }
          sign_in_by_form(tab, "Dario", "a-password")
        }
        :link_to_it => {
          tab.click("Mantle")
          tab.click("Cleaning 1")
          read = recalling
        }
        :press => {}
      }

      if event is :report or rng.below(3) == 0 { lab.report(lab.bruno, 1 + rng.below(3)) }
      tab.set_network(:ok)
      wait(3s)
      if event is :link_with_no_signal {
        tab.back()
        wait(3s)
      }

      shown = to_cover(lab)
      if shown.is_empty() or not (event is :press or rng.below(3) == 0) { continue }
      tab.click(check_button())
      wait(1s)
      if not shown.all(number => read.has(number)) { expect to_cover(lab) == shown }
      read.extend(shown)
    }

    // One press at most is stopped.
    for _ in 0..2 {
      if not to_cover(lab).is_empty() { tab.click(check_button()) }
      wait(1s)
    }

    expect lab.to_check().is_empty()
  })
}
