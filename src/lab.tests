// A small lab for the scenes to work in, and the calls that its people make. tabs.tests has the
// helpers for their screens.
import calls { Seen }
import codec
import time
import server/scenarios {
  Checkpoint, TestClient, anonymous, as_user, becomes_true, checkpoint, last_as_reply,
}
import ../share/cleanliness { Cleanliness }
import ./account
import ./areas
import ./cleanings { ShownCleaning }
import ./corrections
import ./inspections { Inspection }
import ./methods
import ./patches { NewPatch }
import ./people
import ./photos { PhotoUpload }
import ./ratings
import ./recalls { Doubt }
import ./records { AreaDetails, MethodDetails, Minutes, Name, Note, RealMinutes }
import ./reports
import ./reset
import ./review
import ./roles { Role }
import ./sign_offs { Basis }
import ./treatments { Standing }

// ## People

pub fn email_of(name: Str) -> Text { "{name.cut(' ').0.lower_ascii()}@example.com" }

// The settings in `play` add a head conservator, who is `signed_in("head")`.
pub fn signed_in(name: Str) -> TestClient {
  signing_in = Server.account.sign_in(email_of(name), "a-password")
  as_user(name).with_login(anonymous().post_call(signing_in))
}

// Gives someone whom the head conservator has invited, and who has chosen a password.
pub fn invited(name: Str, role: Role = :restorer) -> TestClient {
  (head, since) = (signed_in("head"), checkpoint())
  head.send(Server.people.invite(name, email_of(name), role))
  anonymous().send(Server.reset.set_password(mailed_code(name, since), "a-password"))
  signed_in(name)
}

// Gives the code from the link in the newest mail to them.
pub fn mailed_code(name: Str, since: Checkpoint) -> Text {
  to_them: Text = "MAIL {email_of(name)}"
  expect becomes_true(20s, () => not since.outgoing_calls(to_them).is_empty())
  link = copy last_as_reply(since.outgoing_calls(to_them)).body.lines()[0]
  Text(link.cut('#').1 else panic("the mail starts with a link"))
}

pub fn id_of(head: TestClient, name: Str) -> Text {
  everyone = head.send(Server.people.list())
  copy (everyone.first_where(it => it.email == email_of(name)) else panic("not listed")).id
}

// They're disabled and then enabled, so they can sign in again.
pub fn Lab.end_session(self, name: Str) {
  id = id_of(@head, name)
  for is_disabled in [true, false] { @head.send(Server.people.set_disabled(id, is_disabled)) }
}

// ## What people enter

pub fn area_named(name: Name, painting: Name = "Annunciation") -> AreaDetails {
  AreaDetails { painting, name, pigment: :azurite, notes: "" }
}

pub fn method_named(name: Name) -> MethodDetails { MethodDetails { name, recipe: "" } }

pub fn new_patch(method_id: Str, minutes: Minutes, day: Str = "2027-02-26") -> NewPatch {
  NewPatch { method_id, minutes, applied_on: time.Date.parse(day) else panic("a date"), note: "" }
}

pub fn seen_as(name: Name) -> Seen<MethodDetails> { Seen.of(method_named(name)) }

pub fn picture() -> PhotoUpload {
  one_pixel = "iVBORw0KGgoAAAANSUhEUgAAAAEAAAABCAYAAAAfFcSJAAAADUlEQVR42mNk+M9QDwADhgGAWjR9awAAAABJRU5ErkJggg=="
  bytes = codec.from_base64(one_pixel) else panic("it's base64")
  calls.Upload { client_file_name: "after.png", client_content_type: "image/png", bytes }
}

// ## The lab, at each stage

// Rosa is a restorer, and Anna, Bruno and Carla are conservators. The areas and methods are ids.
pub data Lab {
  head: TestClient,
  rosa: TestClient,
  anna: TestClient,
  bruno: TestClient,
  carla: TestClient,
  mantle: Text,
  sky: Text,
  agar: Text,
  resin: Text,
  agar_details: MethodDetails,
}

pub fn open_lab(agar_recipe: Note = "") -> Lab {
  agar_details = MethodDetails { name: "Agar", recipe: agar_recipe }
  rosa = invited("Rosa")
  Lab {
    head: signed_in("head"),
    anna: invited("Anna", :conservator),
    bruno: invited("Bruno", :conservator),
    carla: invited("Carla", :conservator),
    mantle: rosa.send(Server.areas.add(area_named("Mantle"))),
    sky: rosa.send(Server.areas.add(area_named("Sky"))),
    agar: rosa.send(Server.methods.add(agar_details)),
    resin: rosa.send(Server.methods.add(method_named("Resin"))),
    rosa,
    agar_details,
  }
}

// Agar on the mantle: patch 1 (5 min) isn't clean, and patches 2 (10 min) and 3 (20 min) are.
pub fn lab_with_finding(agar_recipe: Note = "") -> Lab {
  lab = open_lab(agar_recipe)
  lab.rate(lab.patch(5), [:partly_clean, :unchanged, :clean_enough])
  lab.rate(lab.patch(10), [:clean_enough, :clean_enough, :partly_clean])
  lab.rate(lab.patch(20), [:fully_clean, :fully_clean, :clean_enough])
  lab
}

// Agar is signed off for 10 minutes on the mantle, which is how long patch 2 had.
pub fn lab_with_treatment() -> Lab {
  lab = lab_with_finding(agar_recipe: "3% in water")
  lab.sign(instructions: "Rinse twice")
  lab
}

// Cleanings 1 and 2 had 10 minutes, and Anna has reported harm on patch 2.
pub fn lab_with_recall() -> Lab {
  lab = lab_with_treatment()
  lab.clean(10, "Left hem")
  lab.clean(10, "Collar")
  lab.report(lab.anna, 2)
  lab
}

// ## Testing and signing off

// Rosa records a patch, which is of agar on the mantle unless it says otherwise.
pub fn Lab.patch(self, minutes: Minutes, area: Str? = none, method: Str? = none) -> Int {
  seen = if method == @resin { seen_as("Resin") } else { Seen.of(@agar_details) }
  @rosa.send(Server.patches.record(area else @mantle, seen, new_patch(method else @agar, minutes)))
}

// Anna gives the first of these ratings, Bruno the second and Carla the third.
pub fn Lab.rate(self, patch: Int, given: [Cleanliness], area: Str? = none) {
  inspectors = [copy @anna, copy @bruno, copy @carla]
  for i, cleanliness in given {
    inspectors[i].send(Server.ratings.rate(area else @mantle, patch, cleanliness))
  }
}

pub fn Lab.report(self, author: TestClient, patch: Int, area: Str? = none) {
  author.send(Server.reports.add(area else @mantle, patch, :blanching, ""))
}

// Withdraws a report about agar on the mantle.
pub fn Lab.withdraw(self, author: TestClient, report: Int) {
  author.send(Server.reports.withdraw(@mantle, @agar, report, "It dried out"))
}

// Gives what the head's screen of evidence for the mantle would open with.
pub fn Lab.open_evidence(self, method: Str? = none) -> Basis {
  copy @head.send(Server.review.dossier(@mantle, method else @agar)).basis
}

pub fn Lab.sign(self, method: Str? = none, instructions: Note = "") {
  opened = @open_evidence(method)
  @head.send(Server.sign_offs.sign(@mantle, method else @agar, opened, instructions))
}

pub fn Lab.revoke(self, sign_off: Int = 1) {
  @head.send(Server.sign_offs.revoke(@mantle, sign_off, "The wall is damp"))
}

// Gives what has become of each of the mantle's sign-offs, the latest first.
pub fn Lab.standings(self) -> List<Standing> {
  @rosa.send(Server.treatments.in_area(@mantle)).map(it => it.standing)
}

// The ways in which the sign-off of `lab_with_treatment` can stop being the approved treatment.
pub type Ending = halted | lapsed | revoked | revoked_and_signed_again | replaced

pub fn Lab.end_treatment(self, ending: Ending) {
  match ending {
    :halted => @report(@anna, 2)
    :lapsed => {
      @report(@anna, 2)
      @withdraw(@anna, 1)
    }
    :revoked => @revoke()
    :revoked_and_signed_again => {
      @revoke()
      @sign(instructions: "Rinse once")
    }
    :replaced => {
      @rate(@patch(3, method: @resin), [:clean_enough])
      @sign(@resin)
    }
  }
}

// ## Cleaning

// Rosa starts and finishes cleanings on the mantle.
pub fn Lab.start(self, place: Name, sign_off: Int = 1) -> Int {
  @rosa.send(Server.cleanings.start(@mantle, sign_off, place))
}

pub fn Lab.finish(self, cleaning: Int, minutes: RealMinutes) {
  @rosa.send(Server.cleanings.finish(@mantle, cleaning, minutes))
}

pub fn Lab.clean(self, minutes: RealMinutes, place: Name = "Left hem") {
  @finish(@start(place), minutes)
}

// `seen` is how many corrections of the cleaning its author has been shown.
pub fn Lab.correct(
  self,
  author: TestClient,
  minutes: RealMinutes,
  seen: Int = 0,
  cleaning: Int = 1,
) {
  author.send(Server.corrections.add(@mantle, cleaning, Seen.of(seen), minutes, "Misread"))
}

// Its author has been shown the minutes that the cleaning has now.
pub fn Lab.report_cleaning(self, author: TestClient, cleaning: Int) {
  minutes = @cleanings().first_where(it => it.number == cleaning)?.finish?.minutes else 0
  author.send(Server.reports.add_on_cleaning(@mantle, cleaning, minutes, :blanching, ""))
}

// `shown` has the numbers of the reports that its author was shown.
pub fn Lab.check(self, author: TestClient, cleaning: Int, shown: List<Int>) {
  author.send(Server.recalls.check(@mantle, cleaning, Seen.of(shown)))
}

pub fn Lab.cleanings(self) -> List<ShownCleaning> { @rosa.send(Server.cleanings.in_area(@mantle)) }

pub fn Lab.inspect(self, cleaning: Int = 1) -> Inspection {
  @rosa.send(Server.inspections.of_cleaning(@mantle, cleaning))
}

// Gives the numbers of the cleanings that are in this doubt.
pub fn Lab.with_doubt(self, doubt: Doubt) -> List<Int> {
  @cleanings().filter(it => it.doubt == doubt).map(it => it.number)
}

pub fn Lab.to_check(self) -> List<Int> { @with_doubt(:needs_checking) }
