import tasks
import server/scenarios { TestClient, kill, start }
import ./lab { Lab, invited, lab_with_finding }
import ./main { play }

fn sign_as(signer: TestClient, lab: Lab, opened: Basis) {
  signer.send(Server.sign_offs.sign(lab.mantle, lab.agar, opened, ""))
}

const late_report =
  "Not signed: harm was reported after you opened this screen. Read the report first."

test "only the head can sign off" with scenarios {
  play(() => {
    lab = lab_with_finding()
    opened = lab.open_evidence()
    for other in [copy lab.anna, copy lab.rosa] {
      expect sign_as(other, lab, opened) fails e
        and e.message == "Only a head conservator can do that."
    }

    sign_as(lab.head, lab, opened)
    expect lab.open_evidence() == Basis { finding: 10, reports: 0, sign_offs: 1 }
  })
}

test "a late report refuses the sign-off, at any duration, and even once it's withdrawn"
    with scenarios {
  play(() => {
    lab = lab_with_finding()
    opened = lab.open_evidence()
    lab.report(lab.anna, each(1, 2, 3))
    expect sign_as(lab.head, lab, opened) fails e and e.message == late_report
    lab.withdraw(lab.anna, 1)
    kill()
    start([])
    expect sign_as(lab.head, lab, opened) fails e and e.message == late_report
    sign_as(lab.head, lab, lab.open_evidence())
  })
}

test "a late report is noticed even if an earlier one was withdrawn meanwhile" with scenarios {
  play(() => {
    lab = lab_with_finding()
    lab.report(lab.anna, 3)
    opened = lab.open_evidence()
    lab.withdraw(lab.anna, 1)
    lab.report(lab.bruno, 3)
    expect sign_as(lab.head, lab, opened) fails e and e.message == late_report
  })
}

test "news that doesn't bear on the treatment doesn't refuse it" with scenarios {
  play(() => {
    lab = lab_with_finding()
    opened = lab.open_evidence()
    lab.report(lab.anna, lab.patch(5, method: lab.resin))
    lab.report(lab.anna, lab.patch(5, area: lab.sky), area: lab.sky)
    lab.rate(2, [:fully_clean, :fully_clean, :fully_clean])
    sign_as(lab.head, lab, opened)
  })
}

test "a sign-off is refused if the ratings now point to another duration" with scenarios {
  play(() => {
    lab = lab_with_finding()
    opened = lab.open_evidence()
    if each(true, false) { lab.rate(1, [:clean_enough]) } else { lab.rate(2, [:partly_clean]) }
    expect sign_as(lab.head, lab, opened) fails e
      and e.message.contains("10 min isn't the shortest")
  })
}

test "a head who calls the server directly can't sign off anything but the finding" with scenarios {
  play(() => {
    lab = lab_with_finding()
    lab.report(lab.anna, 3)
    for finding in [none, some(-1), some(5), some(9), some(15), some(20)] {
      expect sign_as(lab.head, lab, Basis { ..lab.open_evidence(), finding }) fails e
        and e.kind is :invalid
    }

    expect lab.open_evidence().sign_offs == 0
  })
}

test "when two heads sign at once, one of them is told" with scenarios {
  play(() => {
    lab = lab_with_finding()
    (heads, opened) = ([copy lab.head, invited("Dario", :head)], lab.open_evidence())
    simulate(only: [], () => {
      signed = tasks.map_index(2, i => not (sign_as(heads[i], lab, opened) fails _))
      expect signed.count(it => it) == 1 and lab.open_evidence().sign_offs == 1
    })
  })
}
