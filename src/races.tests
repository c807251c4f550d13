// Several calls at once, in a lab that's as small as it can be, so that many orders are tried.
import calls
import tasks
import server/scenarios { TestClient }
import ./areas
import ./cleanings
import ./corrections
import ./inspections
import ./lab { area_named, method_named, new_patch, picture, seen_as, signed_in }
import ./main { play }
import ./methods
import ./patches
import ./photos
import ./ratings
import ./recalls
import ./reports
import ./review
import ./running
import ./sign_offs { Basis }
import ./treatments

// The head has tried one patch for 10 minutes, and calls it clean. This gives its area and method.
fn one_clean_patch(head: TestClient) -> (Text, Text) {
  area = head.send(Server.areas.add(area_named("Mantle")))
  method = head.send(Server.methods.add(method_named("Agar")))
  _ = head.send(Server.patches.record(area, seen_as("Agar"), new_patch(method, 10)))
  head.send(Server.ratings.rate(area, 1, :clean_enough))
  (area, method)
}

test "two reports that race a sign-off are both filed, and it's refused or halted" with scenarios {
  play(() => {
    head = signed_in("head")
    (area, method) = one_clean_patch(head)
    signing =
      Server.sign_offs.sign(area, method, Basis { finding: 10, reports: 0, sign_offs: 0 }, "")
    simulate(only: [], () => {
      (is_refused, _, _) = tasks.all(
        () => head.send(signing) fails _,
        () => head.send(Server.reports.add(area, 1, :salts, "")),
        () => head.send(Server.reports.add(area, 1, :flaking, "")),
      )

      dossier = head.send(Server.review.dossier(area, method))
      expect dossier.filed.map(it => it.number) == [2, 1]
      expect dossier.treatment?.standing == if is_refused { none } else { some(:halted) }
    })
  })
}

test "a sign-off that races a strike-out is refused, or keeps the tally that it rested on"
    with scenarios {
  play(() => {
    head = signed_in("head")
    (area, method) = one_clean_patch(head)
    signing =
      Server.sign_offs.sign(area, method, Basis { finding: 10, reports: 0, sign_offs: 0 }, "")
    simulate(only: [], () => {
      (is_refused, _) = tasks.all(
        () => head.send(signing) fails _,
        () => head.send(Server.patches.strike_out(area, 1, "Spoiled")),
      )

      signed = head.send(Server.treatments.in_area(area))
      expect signed.map(it => (it.tally.clean_enough, it.finding))
        == if is_refused { [] } else { [(1, none)] }
    })
  })
}

test "of a method's edit and its first patch, only the earlier is saved" with scenarios {
  play(() => {
    head = signed_in("head")
    area = head.send(Server.areas.add(area_named("Mantle")))
    method = head.send(Server.methods.add(method_named("Agar")))
    editing =
      Server.methods.update(method, calls.Edit.of(method_named("Agar"), method_named("Gel")))
    recording = Server.patches.record(area, seen_as("Agar"), new_patch(method, 10))
    simulate(only: [], () => {
      (is_edit_refused, is_patch_refused) =
        tasks.all(() => head.send(editing) fails _, () => head.send(recording) fails _)
      expect is_edit_refused != is_patch_refused
      expect head.send(Server.patches.in_area(area)).map(it => it.method)
        == if is_patch_refused { [] } else { ["Agar"] }
    })
  })
}

test "a photograph whose removal races a report is kept if the report came first" with scenarios {
  play(() => {
    head = signed_in("head")
    (area, _) = one_clean_patch(head)
    head.send(Server.photos.add(area, 1, picture()))
    removing = Server.photos.remove(area, 1, head.send(Server.photos.of_patch(area, 1))[0].id)
    simulate(only: [], () => {
      (is_refused, left_at_report) = tasks.all(
        () => head.send(removing) fails _,
        () => {
          head.send(Server.reports.add(area, 1, :salts, ""))
          head.send(Server.photos.of_patch(area, 1)).size
        },
      )

      left = head.send(Server.photos.of_patch(area, 1)).size
      expect left == left_at_report and is_refused == (left == 1)
    })
  })
}

fn one_signed_area(head: TestClient) -> Text {
  (area, method) = one_clean_patch(head)
  head.send(
    Server.sign_offs.sign(area, method, Basis { finding: 10, reports: 0, sign_offs: 0 }, "")
  )
  area
}

test "of two starts at one place, or two finishes of one cleaning, only one is saved"
    with scenarios {
  play(() => {
    head = signed_in("head")
    area = one_signed_area(head)
    _ = head.send(Server.cleanings.start(area, 1, "Collar"))
    simulate(only: [], () => {
      starts = tasks.all(
        () => head.send(Server.cleanings.start(area, 1, "Left hem")) fails _,
        () => head.send(Server.cleanings.start(area, 1, "left  HEM")) fails _,
      )

      finishes = tasks.all(
        () => head.send(Server.cleanings.finish(area, 1, 4)) fails _,
        () => head.send(Server.cleanings.finish(area, 1, 12)) fails _,
      )

      expect starts.0 != starts.1 and finishes.0 != finishes.1
      expect head.send(Server.cleanings.in_area(area)).map(it => it.finish?.minutes)
        == [some(if finishes.0 { 12 } else { 4 }), none]
    })
  })
}

test "a start that races a report is refused or told to come off, and a check doesn't cover it"
    with scenarios {
  play(() => {
    head = signed_in("head")
    area = one_signed_area(head)
    for minutes in [30, 20] {
      head.send(
        Server.cleanings.finish(area, head.send(Server.cleanings.start(area, 1, "Hem")), minutes)
      )
    }

    head.send(Server.reports.add_on_cleaning(area, 2, 20, :salts, ""))
    simulate(only: [], () => {
      (is_refused, _, _) = tasks.all(
        () => head.send(Server.cleanings.start(area, 1, "Collar")) fails _,
        () => head.send(Server.recalls.check(area, 1, calls.Seen.of([1]))),
        () => head.send(Server.reports.add(area, 1, :salts, "")),
      )

      expect head.send(Server.running.list(none)).map(it => it.standing)
        == if is_refused { [] } else { [:halted] }
      expect head.send(Server.cleanings.in_area(area))[0].doubt == :needs_checking
    })
  })
}

test "of two corrections at once only one is saved, and a racing report only if neither is"
    with scenarios {
  play(() => {
    head = signed_in("head")
    area = one_signed_area(head)
    head.send(Server.cleanings.finish(area, head.send(Server.cleanings.start(area, 1, "Hem")), 45))
    simulate(only: [], () => {
      (is_10_refused, is_12_refused, is_report_refused) = tasks.all(
        () => head.send(Server.corrections.add(area, 1, calls.Seen.of(0), 10, "Late")) fails _,
        () => head.send(Server.corrections.add(area, 1, calls.Seen.of(0), 12, "Late")) fails _,
        () => head.send(Server.reports.add_on_cleaning(area, 1, 45, :salts, "")) fails _,
      )

      expected: List<Int> = match (is_10_refused, is_12_refused) {
        (true, true) => [45]
        (false, true) => [45, 10]
        (true, false) => [45, 12]
        (false, false) => panic("one replaced the other unseen")
      }

      found = head.send(Server.inspections.of_cleaning(area, 1))
      expect found.figures.map(it => it.minutes) == expected
      expect is_report_refused == (expected != [45])
      expect found.filed.map(it => it.minutes) == if is_report_refused { [] } else { [45] }
    })
  })
}
