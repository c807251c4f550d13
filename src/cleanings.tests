import server/scenarios
import ./lab { Lab }
import ./main { play }
import ./sign_offs
import ./treatments { lab_with_treatment, sign }

fn listed(lab: Lab) -> List<ShownCleaning> { lab.rosa.send(Server.cleanings.in_area(lab.mantle)) }

test "a place has one cleaning at a time, however it's typed" with scenarios {
  play(() => {
    lab = lab_with_treatment()
    expect lab.start("Left hem") == 1
    expect lab.start("left  HEM") fails e
      and e.message == "A cleaning is already running at this place."
    expect lab.start("Collar") == 2
    lab.finish(1, 12)
    expect lab.start("Left hem") == 3
    expect listed(lab).map(it => it.place) == ["Left hem", "Collar", "Left hem"]
  })
}

type Ending = halted | withdrawn | revoked | signed_again

fn end_treatment(lab: Lab, ending: Ending) {
  if ending is :halted | :withdrawn {
    lab.report(lab.anna, 2)
  } else {
    lab.head.send(Server.sign_offs.revoke(lab.mantle, 1, "The wall is damp"))
  }

  if ending is :withdrawn { lab.withdraw(lab.anna, 1) }
  if ending is :signed_again { sign(lab, instructions: "Rinse once") }
}

const has_ended =
  "Not started: the sign-off that you were shown is no longer this area's approved treatment."

test "once a sign-off has ended, nothing starts under it, but anyone can finish, once"
    with scenarios {
  play(() => {
    lab = lab_with_treatment()
    _ = lab.start("Left hem")
    end_treatment(lab, each(Ending.all))
    expect lab.start("Collar") fails e and e.message == has_ended
    expect lab.start("Collar", sign_off: 3) fails e and e.kind is :not_found

    lab.bruno.send(Server.cleanings.finish(lab.mantle, 1, 4))
    expect lab.finish(1, 5) fails e
      and e.message == "Not saved: Bruno has already finished this cleaning, at 4 min."
    expect listed(lab).map(it => (it.started_by, it.finish?.by, it.finish?.minutes))
      == [("Rosa", "Bruno", 4)]
  })
}
