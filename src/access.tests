import calls
import server/access_test { Customer }
import server/scenarios { anonymous }
import server/two_worlds
import ./account
import ./areas
import ./cleanings
import ./corrections
import ./lab {
  area_named, id_of, invited, lab_with_finding, method_named, new_patch, picture, seen_as,
  signed_in,
}
import ./main { play }
import ./methods
import ./patches
import ./people
import ./photos
import ./ratings
import ./recalls
import ./reports
import ./review
import ./sign_offs

// This fails if a user can see or change what's another's, or use what's only for staff. It finds
// each export by itself. The lab shares its work, so those routes are listed here.
test "each route keeps users apart" with scenarios {
  set_time_limit(5m)
  access_test.run(play, set_up_users, [
    :shared("/_calls/account/join"),
    :shared("/_calls/reset/*"),
    :shared("/_calls/areas/* /_calls/methods/* /_calls/patches/*"),
    :shared("/_calls/ratings/* /_calls/reports/* /_calls/trials/* /_calls/review/*"),
    :shared("/_calls/treatments/* /_calls/overview/* /_calls/queue/*"),
    :shared("/_calls/cleanings/* /_calls/running/* /_calls/inspections/* /_calls/recalls/*"),
    :shared("/_calls/photos/add /_calls/photos/of_patch /photos/*"),
  ])
}

// The test above lets a `:shared` route send anything. This one plays a scene twice, changing only
// a secret, and fails if any route then sends an outsider something different.
test "only the head can tell what a member's email address is" with scenarios {
  set_time_limit(5m)
  two_worlds.run(play, worlds => {
    (head, bo) = (signed_in("head"), invited("bo"))
    _ = worlds.secretly_either(
      owner: head,
      outsiders: [copy bo, anonymous()],
      () => head.post_call(Server.people.invite("Ann", "ann@example.com", :restorer)),
      () => head.post_call(Server.people.invite("Ann", "amy@example.com", :restorer)),
    )

    // The test can't make up the arguments of these two by itself.
    for outsider in [copy bo, anonymous()] {
      basis = sign_offs.Basis { finding: 5, reports: 0, sign_offs: 0 }
      _ = outsider.post_call(Server.sign_offs.sign("area", "method", basis, ""))
      _ = outsider.post_call(Server.photos.add("area", 1, picture()))
    }
  })
}

test "a stranger, or someone who has left, can't read the lab's work or add to it" with scenarios {
  play(() => {
    lab = lab_with_finding()
    opened = lab.open_evidence()
    lab.head.send(Server.people.set_disabled(id_of(lab.head, "Anna"), true))
    for outsider in [anonymous(), copy lab.anna] {
      expect outsider.send(Server.review.dossier(lab.mantle, lab.agar)) fails e
        and e.kind is :signed_out
      expect outsider.send(Server.methods.add(method_named("Acid"))) fails e
        and e.kind is :signed_out
      expect lab.report(outsider, 1) fails e and e.kind is :signed_out
      expect outsider.send(Server.sign_offs.sign(lab.mantle, lab.agar, opened, "")) fails e
        and e.kind is :signed_out
    }

    expect anonymous()
        .send(Server.account.join("Eve", "eve@example.com", "a-password", none)) fails e
      and e.message == "You need an invitation to join."
    expect lab.open_evidence() == opened
  })
}

// List what a restorer may use after `except`, so that a route that's added later is refused too.
const only_for_conservators = """
  /_calls/ratings/* /_calls/reports/* /_calls/recalls/*
  except /_calls/ratings/of_patch /_calls/reports/of_patch
  """

// This is called for each of two users, on one server. If the test can't make an export work, it
// prints a line to add here, and a release waits for that.
fn set_up_users(name: Str) -> Customer {
  (conservator, restorer) = (invited(name, :conservator), invited("restorer-{name}"))
  (head, signed_out) = (signed_in("head"), invited("old-{name}"))
  expect signed_out.post("/_calls/sign_out", "").status() == 204
  leaver = invited("left-{name}", :conservator)
  leaver_id = id_of(head, "left-{name}")
  head.send(Server.people.invite("late-{name}", "late-{name}@example.com", :restorer))
  late_id = id_of(head, "late-{name}")
  area = restorer.send(Server.areas.add(area_named("{name}")))
  method = restorer.send(Server.methods.add(method_named("{name}")))
  number = restorer.send(Server.patches.record(area, seen_as("{name}"), new_patch(method, 10)))
  conservator.send(Server.ratings.rate(area, number, :clean_enough))
  for _ in 0..2 { conservator.send(Server.photos.add(area, number, picture())) }
  photo = copy conservator.send(Server.photos.of_patch(area, number))[0]
  conservator.send(Server.photos.remove(area, number, photo.id))
  harmed = restorer.send(Server.patches.record(area, seen_as("{name}"), new_patch(method, 20)))
  for _ in 0..2 {
    conservator.send(Server.reports.add(area, harmed, :salts, ""))
  }

  conservator.send(Server.reports.withdraw(area, method, 1, "Mistaken"))
  leaver.send(Server.ratings.rate(area, number, :fully_clean))
  opened = copy head.send(Server.review.dossier(area, method)).basis
  head.send(Server.sign_offs.sign(area, method, opened, ""))
  for place in ["Hem", "Collar"] {
    _ = restorer.send(Server.cleanings.start(area, 1, "{place}"))
  }

  restorer.send(Server.cleanings.finish(area, 1, 25))
  restorer.send(Server.corrections.add(area, 1, calls.Seen.of(0), 30, "Misread"))
  conservator.send(Server.recalls.check(area, 1, calls.Seen.of([2])))
  conservator.send(Server.reports.add_on_cleaning(area, 1, 30, :salts, ""))
  head.send(Server.people.withdraw(late_id))
  Customer {
    people: [conservator, copy restorer],
    staff: [copy head],
    staff_only: ["/_calls/people/* /_calls/sign_offs/*"],
    refused: [(signed_out, "/_calls/account/me"), (restorer, only_for_conservators)],
    leavers: [(leaver, head.new_call(Server.people.set_disabled(leaver_id, true)))],
  }
}
