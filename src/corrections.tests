import server/scenarios { TestClient }
import ./inspections
import ./lab { Lab }
import ./main { play }
import ./people { invited }
import ./recalls { standing, to_check }
import ./treatments { lab_with_treatment }

// Corrects a cleaning on the mantle, for someone who has been shown `seen` corrections of it.
pub fn correct(
  lab: Lab,
  author: TestClient,
  minutes: RealMinutes,
  seen: Int = 0,
  cleaning: Int = 1,
) {
  author.send(Server.corrections.add(lab.mantle, cleaning, Seen.of(seen), minutes, "Misread"))
}

fn inspect(lab: Lab) -> inspections.Inspection {
  lab.rosa.send(Server.inspections.of_cleaning(lab.mantle, 1))
}

fn minutes_now(lab: Lab) -> Int? { inspect(lab).cleaning.finish?.minutes }

test "only whoever finished a cleaning, or the head, corrects it, and not while it's running"
    with scenarios {
  play(() => {
    (lab, remo) = (lab_with_treatment(), invited("Remo").0)
    _ = lab.start("Left hem")
    expect correct(lab, lab.head, 12) fails e
      and e.message == "That cleaning is still running. Finish it first."
    expect correct(lab, lab.head, 12, cleaning: 2) fails e and e.kind is :not_found

    remo.send(Server.cleanings.finish(lab.mantle, 1, 10))
    for other in [copy lab.rosa, copy lab.anna] {
      expect correct(lab, other, 12) fails e and e.kind is :forbidden
    }

    correct(lab, remo, 12)
    correct(lab, lab.head, 9, seen: 1)
    correct(lab, remo, 11, seen: 2)
    expect minutes_now(lab) == 11 and inspect(lab).cleaning.finish?.by == "Remo"
    expect lab.finish(1, 5) fails e
      and e.message == "Not saved: Remo has already finished this cleaning, at 11 min (corrected)."
  })
}

test "a correction has to change the figure, and follow all the others" with scenarios {
  play(() => {
    lab = lab_with_treatment()
    lab.clean(45)
    expect correct(lab, lab.rosa, 45) fails e and e.message == "It's already on record as 45 min."
    correct(lab, lab.head, 12)
    expect correct(lab, lab.rosa, 12, seen: 1) fails e and e.kind is :invalid
    correct(lab, lab.head, 45, seen: 1)
    for seen in [-1, 0, 1, 3] {
      expect correct(lab, lab.rosa, 10, seen: seen) fails e and e.code == "changed_elsewhere"
    }

    expect minutes_now(lab) == 45
  })
}

test "a cleaning that's corrected to 0 wasn't applied, and one that's corrected from 0 was"
    with scenarios {
  play(() => {
    lab = lab_with_treatment()
    for minutes in [10, 0] { lab.clean(minutes) }
    correct(lab, lab.rosa, 0)
    correct(lab, lab.rosa, 14, cleaning: 2)
    lab.report(lab.anna, 1)
    expect to_check(lab) == [2]
    expect lab.check(lab.anna, 1, [1]) fails e and e.message == "That cleaning wasn't applied."
    expect lab.report_cleaning(lab.anna, 1) fails e and e.message == "That cleaning wasn't applied."
    lab.check(lab.anna, 2, [1])
    expect to_check(lab).is_empty()
  })
}

test "a cleaning keeps its minutes while a report on it stands, and a new report has the new ones"
    with scenarios {
  play(() => {
    lab = lab_with_treatment()
    lab.clean(45)
    lab.report_cleaning(lab.anna, 1)
    for minutes in [0, 10, 60] {
      expect correct(lab, lab.head, minutes) fails e and e.message.contains("a report of harm")
    }

    lab.withdraw(lab.anna, 1)
    correct(lab, lab.rosa, 10)
    expect standing(lab) == :approved
    lab.report_cleaning(lab.anna, 1)
    expect inspect(lab).filed.map(it => (it.minutes, it.withdrawal is none))
      == [(10, true), (45, false)]
    expect standing(lab) == :halted
  })
}
