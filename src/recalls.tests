import test_tabs
import server/scenarios
import ./lab { Lab }
import ./main { play }
import ./running
import ./sign_offs
import ./treatments { lab_with_treatment, sign }

fn with_doubt(lab: Lab, wanted: Doubt) -> List<Int> {
  lab.rosa.send(Server.cleanings.in_area(lab.mantle))
    .filter(it => it.doubt == wanted)
    .map(it => it.number)
}

pub fn to_check(lab: Lab) -> List<Int> { with_doubt(lab, :needs_checking) }

pub fn standing(lab: Lab) -> treatments.Standing {
  lab.rosa.send(Server.treatments.in_area(lab.mantle))[0].standing
}

test "a halted cleaning needs checking as soon as it's finished, unless it came off in time"
    with scenarios {
  play(() => {
    lab = lab_with_treatment()
    _ = lab.start("Left hem")
    lab.report(lab.anna, 2)
    expect to_check(lab).is_empty()
    (minutes, is_recalled) = each((0, false), (4, false), (9, false), (10, true))
    lab.finish(1, minutes)
    expect to_check(lab).has(1) == is_recalled
  })
}

test "harm on a cleaning recalls those that stayed on as long, while its report stands"
    with scenarios {
  play(() => {
    lab = lab_with_treatment()
    for minutes in [8, 10, 14, 25] { lab.clean(minutes) }
    lab.report_cleaning(lab.anna, 3)
    expect with_doubt(lab, :harm_reported) == [3] and to_check(lab) == [4]
    expect standing(lab) == :approved

    lab.report_cleaning(lab.anna, 1)
    expect with_doubt(lab, :harm_reported) == [1, 3] and to_check(lab) == [2, 4]
    expect standing(lab) == :halted and sign_offs.open_evidence(lab).finding is none

    expect lab.withdraw(lab.head, 2) fails e and e.kind is :forbidden
    lab.withdraw(lab.anna, 2)
    expect with_doubt(lab, :harm_reported) == [3] and to_check(lab) == [4]
    expect standing(lab) == :lapsed
  })
}

test "harm recalls its own method's cleanings, even under an earlier sign-off"
    with scenarios, test_tabs {
  play(() => {
    lab = lab_with_treatment()
    lab.clean(10)
    _ = lab.start("Collar")
    lab.rate(lab.patch(4, method: lab.resin), [:clean_enough])
    sign(lab, lab.resin)
    expect running.reasons(lab.rosa.open_tab("/"))
      == ["Its sign-off has been replaced by a newer one."]
    lab.finish(2, 0)
    lab.finish(lab.start("Collar", sign_off: 2), 12)
    lab.report(lab.anna, lab.patch(1, area: lab.sky, method: lab.resin), area: lab.sky)
    lab.report(lab.anna, 1)
    expect to_check(lab) == [1] and standing(lab) == :approved
  })
}

test "a check is a conservator's, and can't be made ahead of its cleaning or its report"
    with scenarios {
  play(() => {
    lab = lab_with_treatment()
    _ = lab.start("Left hem")
    lab.report(lab.anna, 2)
    expect lab.check(lab.anna, 1, [1]) fails e and e.kind is :invalid
    lab.finish(1, 10)
    expect lab.check(lab.rosa, 1, [1]) fails e and e.kind is :forbidden
    expect lab.check(lab.anna, 1, [1, 2]) fails e and e.message == "There's no such report."
    expect to_check(lab) == [1]
    lab.check(lab.bruno, 1, [1])
    expect to_check(lab).is_empty() and standing(lab) == :halted
  })
}
