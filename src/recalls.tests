import test_tabs
import server/scenarios
import ./lab { lab_with_treatment }
import ./main { play }
import ./tabs { reasons_to_stop }

test "a halted cleaning needs checking as soon as it's finished, unless it came off in time"
    with scenarios {
  play(() => {
    lab = lab_with_treatment()
    _ = lab.start("Left hem")
    lab.report(lab.anna, 2)
    expect lab.to_check().is_empty()
    (minutes, is_recalled) = each((0, false), (4, false), (9, false), (10, true))
    lab.finish(1, minutes)
    expect lab.to_check().has(1) == is_recalled
  })
}

test "harm on a cleaning recalls those that stayed on as long, while its report stands"
    with scenarios {
  play(() => {
    lab = lab_with_treatment()
    for minutes in [8, 10, 14, 25] { lab.clean(minutes) }
    lab.report_cleaning(lab.anna, 3)
    expect lab.with_doubt(:harm_reported) == [3] and lab.to_check() == [4]
    expect lab.standings() == [:approved]

    lab.report_cleaning(lab.anna, 1)
    expect lab.with_doubt(:harm_reported) == [1, 3] and lab.to_check() == [2, 4]
    expect lab.standings() == [:halted] and lab.open_evidence().finding is none

    expect lab.withdraw(lab.head, 2) fails e and e.kind is :forbidden
    lab.withdraw(lab.anna, 2)
    expect lab.with_doubt(:harm_reported) == [3] and lab.to_check() == [4]
    expect lab.standings() == [:lapsed]
  })
}

test "harm recalls its own method's cleanings, even under an earlier sign-off"
    with scenarios, test_tabs {
  play(() => {
    lab = lab_with_treatment()
    lab.clean(10)
    _ = lab.start("Collar")
    lab.rate(lab.patch(4, method: lab.resin), [:clean_enough])
    lab.sign(lab.resin)
    expect reasons_to_stop(lab.rosa.open_tab("/"))
      == ["Its sign-off has been replaced by a newer one."]
    lab.finish(2, 0)
    lab.finish(lab.start("Collar", sign_off: 2), 12)
    lab.report(lab.anna, lab.patch(1, area: lab.sky, method: lab.resin), area: lab.sky)
    lab.report(lab.anna, 1)
    expect lab.to_check() == [1] and lab.standings() == [:approved, :replaced]
  })
}
