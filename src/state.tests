// These tests break each rule in `State.rules` on purpose. The mutations never do, so nothing else
// would notice if a rule were weakened or removed.
import time
import server/attachments
import server/backend_uploads { SavedFile }
import ./assessment
import ./lab { area_named, method_named }

fn patch_by(recorded_by: Str, minutes: records.Minutes = 10) -> Patch {
  Patch { method_id: "agar", minutes, applied_on: time.date(Moment.epoch()), note: "", recorded_by }
}

fn report_by(author_id: Str, patch: Int = 2, minutes: records.Minutes = 20) -> Report {
  Report {
    subject: :patch(patch),
    minutes,
    harm: :salts,
    description: "",
    author_id,
    at: Moment.epoch(),
  }
}

fn retraction_by(by: Str) -> records.Retraction {
  records.Retraction { by, at: Moment.epoch(), reason: "Mistaken" }
}

fn sign_off_by(signed_by: Str, minutes: Int = 10, reports_seen: Int = 1) -> SignOff {
  tally = assessment.Tally { clean_enough: 1, inspectors: 1 }
  at = Moment.epoch()
  SignOff { method_id: "agar", minutes, reports_seen, tally, instructions: "", signed_by, at }
}

const clean = Rating { cleanliness: :clean_enough, at: Moment.epoch() }

// Rosa has tried agar on the mantle for 10 minutes, and Anna calls that clean enough. Anna has
// reported harm at 20 minutes. The head has signed off 10 minutes. The sky and the resin are
// untouched.
fn starting_state() -> State {
  var db = State {}
  for name in ["mantle", "sky"] {
    db.areas.insert(name, Area { details: area_named(name), added_by: "rosa" })
  }

  for name in ["agar", "resin"] {
    db.methods.insert(name, Method { details: method_named(name), added_by: "rosa" })
  }

  db.patches.insert(("mantle", 1), patch_by("rosa"))
  db.ratings.insert(("mantle", 1, "anna"), clean)
  db.patches.insert(("mantle", 2), patch_by("rosa", 20))
  db.reports.insert(("mantle", "agar", 1), report_by("anna"))
  db.sign_offs.insert(("mantle", 1), sign_off_by("head"))
  db.photos.insert(("mantle", 1, "a"), photo_by("rosa"))
  db
}

table role_of(user_id: Str) -> Role {
  "head" => :head
  "rosa" => :restorer
  else   => :conservator
}

// Returns the name of the rule that this edit breaks, or "" if it's allowed.
fn broken_by(user_id: Str, make_edit: fn(edit State)) -> Text {
  broken_from(starting_state(), user_id, make_edit)
}

fn broken_from(before: State, user_id: Str, make_edit: fn(edit State)) -> Text {
  var after = copy before
  var tx = saved_state.fake_tx(user_id, Moment.epoch(), role_of(user_id).rank())
  make_edit(edit after)
  saved_state.run_rules(before, after, edit tx)
  if tx.broken_rule is some(rule) { "{rule.text()}" } else { "" }
}

test "only the head can set someone else's name" {
  expect broken_by(each("anna", "head"), db => db.names.put("anna", "Anna")) == ""
  expect broken_by("bruno", db => db.names.put("anna", "Anna")).contains("someone else's name")
}

test "nobody is given a colleague's name" {
  var db = starting_state()
  db.names.put("anna", "Anna Ricci")
  expect broken_from(db, "anna", it => it.names.put("anna", "ANNA RICCI")) == ""
  expect broken_from(db, "bruno", it => it.names.put("bruno", "Anna Rizzi")) == ""
  expect broken_from(db, each("bruno", "head"), it => it.names.put("bruno", " anna  ricci"))
    .contains("a colleague's name")
}

test "a patch is recorded in one's own name, with an area and a method that exist" {
  expect broken_by("rosa", db => db.patches.put(("sky", 1), patch_by("rosa"))) == ""
  expect broken_by("head", db => db.patches.put(("sky", 1), patch_by("rosa"))).contains("own name")
  expect broken_by("rosa", db => db.patches.put(("sea", 1), patch_by("rosa"))).contains("exist")

  unknown = Patch { ..patch_by("rosa"), method_id: "laser" }
  expect broken_by("rosa", db => db.patches.put(("sky", 1), unknown)).contains("exist")
}

fn strike_out(edit db: State, number: Int, by: Str) {
  _ = db.patches.update(("mantle", number), patch => { patch.struck_out = retraction_by(by) })
}

test "no new patch is dated before 1900, though one on record may be" {
  day = time.Date.of(1899, 12, 31) else panic("it's a date")
  early = Patch { ..patch_by("rosa"), applied_on: day }
  expect broken_by("rosa", db => db.patches.put(("sky", 1), early)).contains("before 1900")

  var saved = starting_state()
  saved.patches.put(("mantle", 2), early)
  expect broken_from(saved, "head", db => strike_out(edit db, 2, "head")) == ""
}

test "a patch never changes, except that it may be struck out" {
  rule = "a patch never changes"
  expect broken_by("rosa", db => db.patches.put(("mantle", 1), patch_by("rosa", 5))).contains(rule)
  expect broken_by("head", db => db.patches.remove(("mantle", 1))).contains(rule)

  // Patch 1 has been rated, and patch 2 hasn't.
  expect broken_by("head", db => strike_out(edit db, 1, "head")) == ""
  expect broken_by("rosa", db => strike_out(edit db, 2, "rosa")) == ""
  expect broken_by("rosa", db => strike_out(edit db, 1, "rosa")).contains(rule)
  expect broken_by("anna", db => strike_out(edit db, 2, "anna")).contains(rule)
  expect broken_by("head", db => strike_out(edit db, 2, "rosa")).contains(rule)
}

test "no area or method is given another's name, though saved ones may share one" {
  rule = "another's name"
  twin_area = Area { details: area_named("Man tle"), added_by: "rosa" }
  twin_method = Method { details: method_named("A gar"), added_by: "rosa" }
  id = each("new", "sky", "resin")
  expect broken_by("rosa", db => db.areas.put(id, twin_area)).contains(rule)
  expect broken_by("rosa", db => db.methods.put(id, twin_method)).contains(rule)

  var saved = starting_state()
  saved.areas.put("twin", twin_area)
  saved.methods.put("twin", twin_method)
  expect broken_from(saved, "rosa", db => {
    _ = db.areas.update("twin", area => { area.details.notes = "A secco" })
    _ = db.methods.update("twin", method => { method.details.recipe = "3%" })
  }) == ""
}

test "what has been tested keeps its meaning" {
  expect broken_by("rosa", db => {
    db.areas.remove("sky")
    db.methods.remove("resin")
  }) == ""

  expect broken_by("head", db => db.methods.remove("agar")).contains("a method")
  expect broken_by("head", db => db.areas.remove("mantle")).contains("an area")

  stronger = Method {
    details: records.MethodDetails { name: "agar", recipe: "9%" },
    added_by: "rosa",
  }

  expect broken_by("head", db => db.methods.put("agar", stronger)).contains("a method")

  renamed = Area {
    details: each(area_named("robe"), area_named("mantle", "Pietà")),
    added_by: "rosa",
  }

  expect broken_by("head", db => db.areas.put("mantle", renamed)).contains("an area")
}

test "only a conservator rates a patch, and only for themselves" {
  rule = "only a conservator rates"
  expect broken_by("bruno", db => db.ratings.put(("mantle", 1, "bruno"), clean)) == ""
  expect broken_by("rosa", db => db.ratings.put(("mantle", 1, "rosa"), clean)).contains(rule)
  expect broken_by("head", db => db.ratings.put(("mantle", 1, "bruno"), clean)).contains(rule)
  expect broken_by("head", db => db.ratings.remove(("mantle", 1, "anna"))).contains(rule)
}

test "only a patch that exists and isn't struck out is rated" {
  rule = "only a patch that exists"
  expect broken_by(
    "anna",
    db => db.ratings.put(each(("mantle", 3, "anna"), ("sky", 1, "anna")), clean),
  ).contains(rule)

  var struck = starting_state()
  strike_out(edit struck, 1, "head")
  changed = Rating { ..clean, cleanliness: :unchanged }
  expect broken_from(struck, "bruno", db => db.ratings.put(("mantle", 1, "bruno"), clean))
    .contains(rule)
  expect broken_from(struck, "anna", db => db.ratings.put(("mantle", 1, "anna"), changed))
    .contains(rule)
  expect broken_from(struck, "anna", db => db.ratings.remove(("mantle", 1, "anna"))) == ""
}

test "a conservator reports harm in their own name, on a recorded patch" {
  key: ReportKey = ("mantle", "agar", 2)
  rule = "a conservator reports harm"
  expect broken_by("bruno", db => db.reports.put(key, report_by("bruno"))) == ""
  expect broken_by("rosa", db => db.reports.put(key, report_by("rosa"))).contains(rule)
  expect broken_by("head", db => db.reports.put(key, report_by("bruno"))).contains(rule)

  misfiled = each(report_by("bruno", minutes: 30), report_by("bruno", patch: 9))
  expect broken_by("bruno", db => db.reports.put(key, misfiled)).contains(rule)
  expect broken_by("bruno", db => db.reports.put(("mantle", "resin", 1), report_by("bruno")))
    .contains(rule)
}

test "a report never changes, except that its author may withdraw it" {
  key: ReportKey = ("mantle", "agar", 1)
  rule = "a report never changes"
  withdrawn = Report { ..report_by("anna"), withdrawal: retraction_by("anna") }
  expect broken_by("anna", db => db.reports.put(key, withdrawn)) == ""
  expect broken_by("head", db => db.reports.put(key, withdrawn)).contains(rule)
  expect broken_by(each("anna", "head"), db => db.reports.remove(key)).contains(rule)

  overruled = Report { ..withdrawn, withdrawal: retraction_by("head") }
  expect broken_by("head", db => db.reports.put(key, overruled)).contains(rule)

  reworded = Report { ..withdrawn, description: "Nothing much" }
  expect broken_by("anna", db => db.reports.put(key, reworded)).contains(rule)
}

fn broken_by_signing(user_id: Str, sign_off: SignOff) -> Text {
  broken_by(user_id, db => db.sign_offs.put(("mantle", 2), sign_off))
}

test "only a head signs off, and only a finding that's safe and up to date" {
  expect broken_by_signing("head", sign_off_by("head")) == ""
  expect broken_by_signing(each("anna", "head"), sign_off_by("anna")).contains("only a head")
  expect broken_by_signing("head", sign_off_by("head", minutes: each(20, 21))).contains("ruled out")
  expect broken_by_signing("head", sign_off_by("head", minutes: each(9, 19)))
    .contains("the finding")
  expect broken_by_signing("head", sign_off_by("head", reports_seen: 0)).contains("past a report")
}

test "a sign-off has the tally that the ratings give" {
  (clean_enough, inspectors) = each((2, 2), (1, 2), (0, 1))
  padded = SignOff { ..sign_off_by("head"), tally: assessment.Tally { clean_enough, inspectors } }
  expect broken_by_signing("head", padded).contains("the tally")
}

test "a sign-off never changes, except that a head may revoke it" {
  rule = "a sign-off never changes"
  revoked = SignOff { ..sign_off_by("head"), revocation: retraction_by("head") }
  expect broken_by("head", db => db.sign_offs.put(("mantle", 1), revoked)) == ""

  by_anna = SignOff { ..revoked, revocation: retraction_by("anna") }
  expect broken_by(each("anna", "head"), db => db.sign_offs.put(("mantle", 1), by_anna))
    .contains(rule)

  longer = each(sign_off_by("head", minutes: 15), SignOff { ..revoked, minutes: 15 })
  expect broken_by("head", db => db.sign_offs.put(("mantle", 1), longer)).contains(rule)
  expect broken_by("head", db => db.sign_offs.remove(("mantle", 1))).contains(rule)
}

test "a new patch, report or sign-off takes the next number" {
  rule = "takes the next number"
  expect broken_by("rosa", db => db.patches.put(("mantle", 3), patch_by("rosa"))) == ""
  expect broken_by("rosa", db => db.patches.put(("mantle", each(0, 4)), patch_by("rosa")))
    .contains(rule)
  expect broken_by("anna", db => db.reports.put(("mantle", "agar", each(0, 3)), report_by("anna")))
    .contains(rule)
  expect broken_by("head", db => db.sign_offs.put(("mantle", each(0, 3)), sign_off_by("head")))
    .contains(rule)
}

test "a release doesn't start on rows with a gap in their numbers" {
  var db = starting_state()
  expect invariants.all_are_numbered(db)
  each(
    db.patches.put(("sky", each(0, 2)), patch_by("rosa")),
    db.reports.put(("mantle", "resin", each(0, 2)), report_by("anna")),
    db.sign_offs.put(("sky", each(0, 2)), sign_off_by("head")),
    db.cleanings.put(("sky", each(0, 2)), cleaning_by("rosa")),
    db.corrections.put(("sky", 1, each(0, 2)), correction_by("rosa")),
  )
  expect not invariants.all_are_numbered(db)

  // A start has no patches in `before`.
  var stored = State {}
  stored.sign_offs.put(("mantle", 2), sign_off_by("head"))
  expect broken_from(stored, "head", _ => {}).contains("numbered 1, 2, 3")
}

test "a release doesn't start on a rating or a report that doesn't match a patch" {
  var db = starting_state()
  expect invariants.all_are_linked(db)
  each(
    db.ratings.put(("sky", 1, "anna"), clean),
    db.reports.put(("mantle", "agar", 1), report_by("anna", patch: each(1, 3))),
    db.reports.put(("mantle", "resin", 1), report_by("anna")),
  )
  expect not invariants.all_are_linked(db)

  var stored = State {}
  stored.ratings.put(("mantle", 1, "anna"), clean)
  expect broken_from(stored, "head", _ => {}).contains("a patch on record")
}

fn photo_by(added_by: Str) -> Photo {
  file = SavedFile { file: attachments.fake_file(), name: "a.png", media_type: "image/png" }
  Photo { file, added_by, at: Moment.epoch() }
}

test "a photograph is added in one's own name, and nobody else can remove it" {
  rule = "only whoever added a photograph"
  expect broken_by("rosa", db => db.photos.remove(("mantle", 1, "a"))) == ""
  expect broken_by("head", db => db.photos.remove(("mantle", 1, "a"))).contains(rule)
  expect broken_by("head", db => db.photos.put(("mantle", 1, "b"), photo_by("rosa"))).contains(rule)
}

test "a patch's photographs can't be removed or replaced while a report on it stands" {
  rule = "while a report on it stands"
  key: PhotoKey = ("mantle", 2, "b")
  expect broken_by("rosa", db => db.photos.put(key, photo_by("rosa"))) == ""

  var db = starting_state()
  db.photos.put(key, photo_by("rosa"))
  later = Photo { ..photo_by("rosa"), at: Moment.epoch() + 1h }
  expect broken_from(db, "rosa", it => it.photos.remove(key)).contains(rule)
  expect broken_from(db, "rosa", it => it.photos.put(key, later)).contains(rule)

  withdrawn = Report { ..report_by("anna"), withdrawal: retraction_by("anna") }
  db.reports.put(("mantle", "agar", 1), withdrawn)
  expect broken_from(db, "rosa", it => it.photos.remove(key)) == ""
}

fn cleaning_by(started_by: Str, place: Name = "Left hem") -> Cleaning {
  started_at = Moment.epoch()
  Cleaning { sign_off: 1, method_id: "agar", signed_minutes: 10, place, started_by, started_at }
}

fn finished_by(
  by: Str,
  minutes: records.RealMinutes = 25,
  at: Moment = Moment.epoch(),
) -> Cleaning {
  Cleaning { ..cleaning_by("rosa"), finish: records.Finish { minutes, by, at } }
}

fn state_with(cleaning: Cleaning) -> State {
  var db = starting_state()
  db.cleanings.put(("mantle", 1), cleaning)
  db
}

fn broken_by_starting(db: State, cleaning: Cleaning, number: Int = 1) -> Text {
  broken_from(db, "rosa", it => it.cleanings.put(("mantle", number), cleaning))
}

test "a cleaning is started now, in one's own name, with the next number and at a free place" {
  own = cleaning_by("rosa")
  expect broken_by_starting(starting_state(), own) == ""
  for forged in [
    cleaning_by("anna"),
    finished_by("rosa"),
    Cleaning { ..own, started_at: Moment.epoch() + 1m },
  ] {
    expect broken_by_starting(starting_state(), forged).contains("started in one's own name")
  }

  expect broken_by_starting(starting_state(), own, each(0, 2)).contains("the next number")
  expect broken_by_starting(state_with(own), cleaning_by("rosa", "left  HEM"), 2)
    .contains("another is running")
  expect broken_by_starting(state_with(finished_by("rosa")), own, 2) == ""
}

test "a cleaning only starts under the area's approved treatment" {
  var db = starting_state(), cleaning = cleaning_by("rosa")
  halting = report_by("anna", patch: 1, minutes: 10)
  match each(0..7) {
    0 => db.reports.put(("mantle", "agar", 2), halting)
    1 => db.reports.put(("mantle", "agar", 2), Report {
      ..halting,
      withdrawal: retraction_by("anna"),
    })
    2 => db.sign_offs.put(("mantle", 1), SignOff {
      ..sign_off_by("head"),
      revocation: retraction_by("head"),
    })
    3 => db.sign_offs.put(("mantle", 2), sign_off_by("head"))
    4 => cleaning.sign_off = 2
    5 => cleaning.method_id = "resin"
    else => cleaning.signed_minutes = 11
  }

  expect broken_by_starting(db, cleaning).contains("the area's approved treatment")
}

test "a cleaning never changes, except that it's finished once" {
  rule = "a cleaning never changes"
  key: CleaningKey = ("mantle", 1)
  (running, finished) = (state_with(cleaning_by("rosa")), state_with(finished_by("anna")))
  expect broken_from(running, "anna", db => db.cleanings.put(key, finished_by("anna"))) == ""
  expect broken_from(running, "head", db => db.cleanings.remove(key)).contains(rule)
  expect broken_from(finished, "anna", db => db.cleanings.put(key, finished_by("anna", 4)))
    .contains(rule)

  forged = each(finished_by("rosa"), finished_by("anna", at: Moment.epoch() + 1m), Cleaning {
    ..finished_by("anna"),
    place: "Collar",
  })

  expect broken_from(running, "anna", db => db.cleanings.put(key, forged)).contains(rule)
}

test "a report on a cleaning has that cleaning's method and real minutes" {
  rule = "a conservator reports harm"
  key: ReportKey = ("mantle", "agar", 2)
  report = Report { ..report_by("anna", minutes: 25), subject: :cleaning(1) }
  finished = state_with(finished_by("rosa", 25))
  expect broken_from(finished, "anna", db => db.reports.put(key, report)) == ""
  expect broken_from(finished, "anna", db => db.reports.put(("mantle", "resin", 1), report))
    .contains(rule)

  var unfit = each(
    starting_state(),
    state_with(cleaning_by("rosa")),
    state_with(finished_by("rosa", each(0, 10))),
  )
  expect broken_from(unfit, "anna", db => db.reports.put(key, report)).contains(rule)
  unfit.reports.put(key, report)
  expect not invariants.all_are_linked(unfit)
}

test "a check is a conservator's own, of a finished cleaning and reports on record, and is kept" {
  rule = "a conservator checks"
  key: CheckKey = ("mantle", 1, "a")
  made = Check { covers: [1], by: "anna", at: Moment.epoch() }
  var finished = state_with(finished_by("rosa"))
  expect broken_from(finished, "anna", db => db.checks.put(key, made)) == ""
  expect broken_from(finished, "head", db => db.checks.put(key, made)).contains(rule)
  expect broken_from(finished, "rosa", db => db.checks.put(key, Check { ..made, by: "rosa" }))
    .contains(rule)
  expect broken_from(finished, "anna", db => db.checks.put(key, Check { ..made, covers: [1, 2] }))
    .contains(rule)
  for unfit in [starting_state(), state_with(cleaning_by("rosa"))] {
    expect broken_from(unfit, "anna", db => db.checks.put(key, made)).contains(rule)
  }

  finished.checks.put(key, made)
  expect broken_from(finished, "anna", db => db.checks.remove(key)).contains(rule)
  expect broken_from(finished, "anna", db => db.checks.put(key, Check { ..made, covers: [] }))
    .contains(rule)
}

fn correction_by(by: Str, at: Moment = Moment.epoch()) -> Correction {
  Correction { minutes: 12, reason: "Misread", by, at }
}

fn broken_by_correcting(db: State, user_id: Str, made: Correction, number: Int = 1) -> Text {
  broken_from(db, user_id, it => it.corrections.put(("mantle", 1, number), made))
}

test "a correction is made now, by whoever finished the cleaning or a head, in their own name" {
  rule = "only whoever finished a cleaning"
  finished = state_with(finished_by("anna"))
  for (user_id, is_allowed) in [("anna", true), ("head", true), ("rosa", false), ("bruno", false)] {
    broken = broken_by_correcting(finished, user_id, correction_by(user_id))
    expect if is_allowed { broken == "" } else { broken.contains(rule) }
  }

  for forged in [correction_by("anna"), correction_by("head", Moment.epoch() + 1m)] {
    expect broken_by_correcting(finished, "head", forged).contains(rule)
  }

  for unfit in [starting_state(), state_with(cleaning_by("rosa"))] {
    expect broken_by_correcting(unfit, "head", correction_by("head")).contains(rule)
  }
}

test "a correction takes the next number, and never changes" {
  var db = state_with(finished_by("anna"))
  db.corrections.put(("mantle", 1, 1), correction_by("anna"))
  later = correction_by("head")
  expect broken_by_correcting(db, "head", later, 2) == ""
  expect broken_by_correcting(db, "head", later, each(0, 3)).contains("the next number")
  expect broken_by_correcting(db, "head", later, 1).contains("a correction never changes")
  expect broken_from(db, "head", it => it.corrections.remove(("mantle", 1, 1)))
    .contains("a correction never changes")
}

test "a standing report has its cleaning's real minutes, and a withdrawn one has a figure it had" {
  key: ReportKey = ("mantle", "agar", 2)
  report = Report { ..report_by("anna", minutes: 25), subject: :cleaning(1) }
  withdrawn = Report { ..report, withdrawal: retraction_by("anna") }
  var db = state_with(finished_by("rosa", 25))
  db.reports.put(key, report)
  expect broken_by_correcting(db, "rosa", correction_by("rosa")).contains("a report on it stands")
  db.reports.put(key, withdrawn)
  expect broken_by_correcting(db, "rosa", correction_by("rosa")) == ""

  // It's corrected from 25 minutes to 12, and then to 14.
  db.corrections.put(("mantle", 1, 1), correction_by("rosa"))
  db.corrections.put(("mantle", 1, 2), Correction { ..correction_by("rosa"), minutes: 14 })
  minutes: records.Minutes = each(12, 13, 14, 25)
  expect (broken_from(db, "anna", it => it.reports.put(("mantle", "agar", 3), Report {
    ..report,
    minutes,
  })) == "") == (minutes == 14)

  db.reports.put(key, Report { ..report, minutes })
  expect invariants.all_are_linked(db) == (minutes == 14)
  db.reports.put(key, Report { ..withdrawn, minutes })
  expect invariants.all_are_linked(db) == (minutes != 13)
}
