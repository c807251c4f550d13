// Plays a random day in the lab on the real server and on a plain model, and compares them after
// each step. The model is written from NOTES.md, and shares none of the server's code.
import calls
import random
import server/scenarios { TestClient, kill, start }
import ../share/cleanliness { Cleanliness }
import ./assessment { Tally }
import ./cleanings
import ./corrections
import ./inspections
import ./lab { Lab, new_patch, open_lab, picture }
import ./main { play }
import ./overview { Stage }
import ./patches
import ./photos
import ./queue
import ./ratings
import ./recalls { Doubt }
import ./records { MethodDetails, Minutes, Name, RealMinutes }
import ./reports
import ./review
import ./running
import ./sign_offs { Basis }
import ./treatments { Standing }
import ./trials { Verdict }

type Person = rosa | anna | bruno | head

const durations: [Minutes] = [5, 10, 20]
const real_minutes: [RealMinutes] = [0, 4, 10, 10, 14, 25]
const places: [Name] = ["Hem", "HEM", "Collar", "Cuff"]

// An area and a method, by their ids.
data Pair { area: Text, method: Text }

data ModelPatch {
  pair: Pair,
  number: Int,
  minutes: Int,
  is_clean_to: Map<Person, Bool> = Map(),
  is_struck_out: Bool = false,
  photos: List<(Text, Person)> = [],  // Each one's id, and who added it.
}

data ModelReport {
  pair: Pair,
  number: Int,
  patch: Int? = none,
  cleaning: Int? = none,
  minutes: Int,
  author: Person,
  stands: Bool = true,
}

data ModelTreatment {
  pair: Pair,
  number: Int,
  minutes: Int,
  tally: Tally,
  was_halted: Bool = false,
  is_revoked: Bool = false,
}

// `shown` has the reports on its open screen, and `covered` those that its checks have covered.
// `figures` has every figure that it has been given, and `figures_shown` those on that screen.
data ModelCleaning {
  pair: Pair,
  number: Int,
  sign_off: Int,
  place: Text,
  minutes: Int? = none,
  finished_by: Person? = none,
  figures: List<Int> = [],
  figures_shown: List<Int> = [],
  shown: List<Int> = [],
  covered: List<Int> = [],
}

// The head's open screen. `sent` is from the server, and the model only passes it back.
data Screen { pair: Pair, sent: Basis, finding: Int?, has_missed_something: Bool = false }

data Model {
  patches: List<ModelPatch> = [],
  reports: List<ModelReport> = [],
  treatments: Map<Text, ModelTreatment> = Map(),  // by area
  screen: Screen? = none,
  cleanings: List<ModelCleaning> = [],
}

// ## What the lab should see

fn Model.counted(self, pair: Pair, minutes: Int) -> List<ModelPatch> {
  @patches.filter(it => it.pair == pair and it.minutes == minutes and not it.is_struck_out)
}

fn Model.tally(self, pair: Pair, minutes: Int) -> Tally {
  opinions =
    Person.all.map(person => @counted(pair, minutes).filter_map(it => it.is_clean_to.get(person)))
  Tally {
    clean_enough: opinions.count(given => given.has(true) and not given.has(false)),
    inspectors: opinions.count(given => not given.is_empty()),
  }
}

fn Model.harmful(self, pair: Pair) -> List<Int> {
  @reports.filter(it => it.pair == pair and it.stands).map(it => it.minutes)
}

// Goes up the durations, remembering what it has passed.
fn Model.ladder(self, pair: Pair) -> List<(Int, Tally, Verdict)> {
  var steps = List<(Int, Tally, Verdict)>(), is_past_finding = false
  for minutes in durations {
    is_harmed = @harmful(pair).has(minutes)
    on_patches = @reports.filter(it => it.pair == pair and it.stands and it.patch is not none)
    has_harmed_patch = on_patches.any(it => it.minutes == minutes)
    if @counted(pair, minutes).is_empty() and not has_harmed_patch { continue }
    tally = @tally(pair, minutes)
    is_clean = tally.clean_enough > tally.inspectors - tally.clean_enough
    verdict: Verdict = match tally.inspectors {
      _ if is_harmed => :harmed
      _ if @harmful(pair).any(harmed => harmed < minutes) => :ruled_out
      0 => :unrated
      _ if not is_clean => :not_clean
      else => if is_past_finding { :longer_than_needed } else { :finding }
    }

    steps.push((minutes, tally, verdict))
    is_past_finding = is_past_finding or is_clean
  }

  steps
}

fn Model.finding(self, pair: Pair) -> Int? { @ladder(pair).first_where(it => it.2 is :finding)?.0 }

fn Model.treatment(self, area: Str) -> (Text, Int, Tally, Standing)? {
  it = try @treatments.get(area)
  standing: Standing = match it.was_halted {
    _ if it.is_revoked => :revoked
    false => :approved
    true => if @harmful(it.pair).any(minutes => minutes <= it.minutes) { :halted } else { :lapsed }
  }

  (it.pair.method, it.minutes, it.tally, standing)
}

fn Model.stage(self, area: Str) -> Stage {
  tried = @patches.filter(it => it.pair.area == area)
  match @treatment(area)?.3 {
    some(:approved) => :approved
    some(:halted) => :halted
    _ if tried.is_empty() => :untested
    else => if tried.any(it => @finding(it.pair) is not none) { :ready } else { :testing }
  }
}

fn Model.is_approved(self, area: Str, sign_off: Int) -> Bool {
  @treatments.get(area)?.number == sign_off and @treatment(area)?.3 == :approved
}

fn Model.recalling(self, cleaning: ModelCleaning) -> List<Int> {
  minutes = cleaning.minutes else return []
  against = @reports.filter(it => it.pair == cleaning.pair and it.stands and it.minutes <= minutes)
  against.map(it => it.number).filter(number => not cleaning.covered.has(number))
}

fn Model.doubt(self, cleaning: ModelCleaning) -> Doubt? {
  on_it = @reports.filter(it => it.pair == cleaning.pair and it.cleaning == cleaning.number)
  if on_it.any(it => it.stands) { return :harm_reported }
  if @recalling(cleaning).is_empty() { none } else { :needs_checking }
}

fn summary(it: treatments.Treatment) -> (Text, Int, Tally, Standing) {
  (it.method_id, it.minutes, it.tally, it.standing)
}

fn Model.compare(self, lab: Lab) {
  areas = [copy lab.mantle, copy lab.sky]
  shown = lab.rosa.send(Server.overview.paintings()).flat_map(it => it.areas)
  expect shown.map(it => it.area.id) == areas
  for progress in shown {
    area = progress.area.id
    expect progress.stage == @stage(area)
    expect progress.treatment.map(it => summary(it)) == @treatment(area)

    here = @cleanings.filter(it => it.pair.area == area)
    expect progress.to_check
      == here.filter(it => @doubt(it) == :needs_checking).map(it => it.number)

    methods = Set.of(@patches.filter(it => it.pair.area == area).map(it => it.pair.method))
    expect Set.of(progress.tried.map(it => it.method_id)) == methods
    for trial in progress.tried {
      pair = Pair { area, method: trial.method_id }
      expect trial.steps.map(it => (it.minutes, it.tally, it.verdict)) == @ladder(pair)
      expect trial.finding == @finding(pair) and trial.ruled_out_from == @harmful(pair).min()
    }
  }

  expect lab.rosa.send(Server.treatments.sheet()).map(it => summary(it.treatment))
    == areas.filter_map(area => @treatment(area))
}

fn Model.compare_cleanings(self, lab: Lab) {
  for area in [copy lab.mantle, copy lab.sky] {
    here = @cleanings.filter(it => it.pair.area == area)
    listed = lab.rosa.send(Server.cleanings.in_area(area))
    expect listed.map(it => (it.number, it.place, it.method_id, it.finish?.minutes, it.doubt))
      == here.map(it => (it.number, it.place, it.pair.method, it.minutes, @doubt(it)))
    expect listed.map(it => it.finish?.is_corrected == true) == here.map(it => it.figures.size > 1)

    on_the_wall = lab.rosa.send(Server.running.list(area))
    expect on_the_wall.map(it => (it.cleaning.number, it.standing is :approved))
      == here
        .filter(it => it.minutes is none)
        .map(it => (it.number, @is_approved(area, it.sign_off)))
  }

  round = lab.bruno.send(Server.queue.recalled()).flat_map(it => it.cleanings)
  recalled = @cleanings.filter(it => @doubt(it) == :needs_checking)
  expect round.map(it => (it.area_id, it.number)).sorted()
    == recalled.map(it => (it.pair.area, it.number)).sorted()
}

// ## What people do
// Each step asks the server, expects it to accept just what the model allows, and updates the
// model.

fn client(lab: Lab, person: Person) -> TestClient {
  match person {
    :rosa => copy lab.rosa
    :anna => copy lab.anna
    :bruno => copy lab.bruno
    :head => copy lab.head
  }
}

// A crash isn't a refusal.
fn is_accepted(send: fn() fails calls.CallError) -> Bool {
  send() catch e {
    expect e.kind is :invalid | :forbidden
    return false
  }

  true
}

fn Model.record(edit self, lab: Lab, pair: Pair, minutes: Minutes) {
  number = @patches.count(it => it.pair.area == pair.area) + 1
  expect lab.patch(minutes, area: pair.area, method: pair.method) == number
  @patches.push(ModelPatch { pair, number, minutes })
}

// Neither method has this recipe, so nothing is recorded.
fn record_another_recipe(lab: Lab, pair: Pair) {
  name: records.Name = if pair.method == lab.agar { "Agar" } else { "Resin" }
  seen = calls.Seen.of(MethodDetails { name, recipe: "3% in water" })
  call = Server.patches.record(pair.area, seen, new_patch(pair.method, 10))
  expect not is_accepted(() => { _ = lab.rosa.send(call) })
}

fn Model.rate(edit self, lab: Lab, person: Person, at: Int, grade: Cleanliness) {
  edit patch = @patches[at]
  call = Server.ratings.rate(patch.pair.area, patch.number, grade)
  is_allowed = person is not :rosa and not patch.is_struck_out
  expect is_accepted(() => client(lab, person).send(call)) == is_allowed
  if is_allowed {
    patch.is_clean_to[person] = grade is :clean_enough | :fully_clean
  }
}

fn Model.take_back(edit self, lab: Lab, person: Person, at: Int) {
  edit patch = @patches[at]
  call = Server.ratings.take_back(patch.pair.area, patch.number)
  expect is_accepted(() => client(lab, person).send(call)) == (person is not :rosa)
  _ = patch.is_clean_to.swap_remove(person)
}

// Rosa recorded every patch.
fn Model.strike_out(edit self, lab: Lab, person: Person, at: Int) {
  edit patch = @patches[at]
  call = Server.patches.strike_out(patch.pair.area, patch.number, "Spoiled")
  may_strike = person is :head or (person is :rosa and patch.is_clean_to.is_empty())
  is_allowed = may_strike and not patch.is_struck_out
  expect is_accepted(() => client(lab, person).send(call)) == is_allowed
  if is_allowed { patch.is_struck_out = true }
}

fn Model.report(edit self, lab: Lab, author: Person, at: Int) {
  ModelPatch { pair, number, minutes, .. } = copy @patches[at]
  is_allowed = author is not :rosa
  expect is_accepted(() => lab.report(client(lab, author), number, area: pair.area)) == is_allowed
  if not is_allowed { return }

  @file(pair, minutes, author, patch: number)
}

fn Model.report_cleaning(edit self, lab: Lab, author: Person, at: Int) {
  ModelCleaning { pair, number, minutes: real, figures_shown, .. } = copy @cleanings[at]
  shown = figures_shown.last() else 0
  call = Server.reports.add_on_cleaning(pair.area, number, shown, :salts, "")
  is_allowed = author is not :rosa and real is some(1..=10_080) and real == shown
  expect is_accepted(() => client(lab, author).send(call)) == is_allowed
  if is_allowed and real is some(minutes) { @file(pair, minutes, author, cleaning: number) }
}

fn Model.file(
  edit self,
  pair: Pair,
  minutes: Int,
  author: Person,
  patch: Int? = none,
  cleaning: Int? = none,
) {
  earlier = @reports.count(it => it.pair == pair)
  @reports.push(ModelReport { pair, number: earlier + 1, patch, cleaning, minutes, author })
  if edit @screen is some(screen) and screen.pair == pair { screen.has_missed_something = true }
  if edit @treatments.get(pair.area) is some(it) and it.pair == pair and minutes <= it.minutes {
    it.was_halted = true
  }
}

fn Model.withdraw(edit self, lab: Lab, person: Person, at: Int) {
  edit report = @reports[at]
  call = Server.reports.withdraw(report.pair.area, report.pair.method, report.number, "Mistaken")
  is_allowed = person == report.author and report.stands
  expect is_accepted(() => client(lab, person).send(call)) == is_allowed
  if is_allowed { report.stands = false }
}

fn Model.photograph(edit self, lab: Lab, person: Person, at: Int) {
  edit patch = @patches[at]
  client(lab, person).send(Server.photos.add(patch.pair.area, patch.number, picture()))
  ids = lab.rosa.send(Server.photos.of_patch(patch.pair.area, patch.number)).map(it => it.id)
  expect ids[..ids.size - 1] == patch.photos.map(it => it.0)
  patch.photos.push((ids[ids.size - 1], person))
}

// Everyone tries to remove the patch's oldest photograph, and whoever added it tries last.
fn Model.remove_photo(edit self, lab: Lab, at: Int) {
  ModelPatch { pair, number, photos: taken, .. } = copy @patches[at]
  (id, owner) = taken.first() else return
  is_kept = @reports.any(it => it.pair == pair and it.patch == number and it.stands)
  for person in Person.all.sorted_by(it => it == owner) {
    is_allowed = person == owner and not is_kept
    asker = client(lab, person)
    expect asker.send(Server.photos.of_patch(pair.area, number))[0].may_remove == is_allowed
    expect is_accepted(() => asker.send(Server.photos.remove(pair.area, number, id))) == is_allowed
  }

  if not is_kept { _ = @patches[at].photos.remove(0) }
}

fn Model.open(edit self, lab: Lab, at: Int) {
  pair = copy @patches[at].pair
  dossier = lab.head.send(Server.review.dossier(pair.area, pair.method))
  expect dossier.filed.map(it => (it.number, it.minutes, it.withdrawal is none)).reversed()
    == @reports.filter(it => it.pair == pair).map(it => (it.number, it.minutes, it.stands))
  @screen = Screen { pair, sent: dossier.basis, finding: @finding(pair) }
}

fn Model.sign(edit self, lab: Lab, person: Person) {
  screen = copy (@screen else return)
  pair = screen.pair
  is_allowed = person is :head
    and not screen.has_missed_something
    and screen.finding is not none
    and screen.finding == @finding(pair)
  call = Server.sign_offs.sign(pair.area, pair.method, screen.sent, "")
  expect is_accepted(() => client(lab, person).send(call)) == is_allowed
  if is_allowed and screen.finding is some(minutes) {
    number = (@treatments.get(pair.area)?.number else 0) + 1
    @treatments[pair.area] = ModelTreatment { pair, number, minutes, tally: @tally(pair, minutes) }
    @screen = Screen { ..screen, has_missed_something: true }
  }
}

fn Model.revoke(edit self, lab: Lab, person: Person, area: Str) {
  if edit @treatments.get(area) is some(it) {
    call = Server.sign_offs.revoke(area, it.number, "Too damp")
    is_allowed = person is :head and not it.is_revoked
    expect is_accepted(() => client(lab, person).send(call)) == is_allowed
    if is_allowed { it.is_revoked = true }
  }
}

// A screen that's behind has the sign-off before the latest.
fn Model.start(edit self, lab: Lab, person: Person, area: Str, place: Name, is_behind: Bool) {
  latest = copy (@treatments.get(area) else return)
  sign_off = if is_behind and latest.number > 1 { latest.number - 1 } else { latest.number }
  here = @cleanings.filter(it => it.pair.area == area)
  is_taken = here.any(it => it.minutes is none and it.place.equals_no_case_ascii(place))
  is_allowed = @is_approved(area, sign_off) and not is_taken
  call = Server.cleanings.start(area, sign_off, place)
  expect is_accepted(() => { _ = client(lab, person).send(call) }) == is_allowed
  if is_allowed {
    @cleanings.push(ModelCleaning { pair: latest.pair, number: here.size + 1, sign_off, place })
  }
}

fn Model.finish(edit self, lab: Lab, person: Person, at: Int, minutes: RealMinutes) {
  edit cleaning = @cleanings[at]
  call = Server.cleanings.finish(cleaning.pair.area, cleaning.number, minutes)
  expect is_accepted(() => client(lab, person).send(call)) == (cleaning.minutes is none)
  if cleaning.minutes is none {
    cleaning.minutes = minutes
    cleaning.finished_by = person
    cleaning.figures = [minutes]
    cleaning.figures_shown = [minutes]
  }
}

fn Model.correct(edit self, lab: Lab, person: Person, at: Int, minutes: RealMinutes) {
  cleaning = copy @cleanings[at]
  is_allowed = cleaning.minutes is not none
    and (person == cleaning.finished_by or person is :head)
    and cleaning.figures_shown == cleaning.figures
    and cleaning.minutes != Int(minutes)
    and @doubt(cleaning) != :harm_reported
  seen = calls.Seen.of(max(cleaning.figures_shown.size - 1, 0))
  call = Server.corrections.add(cleaning.pair.area, cleaning.number, seen, minutes, "Misread")
  expect is_accepted(() => client(lab, person).send(call)) == is_allowed
  if is_allowed {
    @cleanings[at].minutes = minutes
    @cleanings[at].figures.push(minutes)
  }
}

fn Model.look(edit self, lab: Lab, at: Int) {
  cleaning = copy @cleanings[at]
  shown = lab.anna.send(Server.inspections.of_cleaning(cleaning.pair.area, cleaning.number))
  expect shown.recalled_by.map(it => it.number).reversed() == @recalling(cleaning)
  expect shown.figures.map(it => it.minutes) == cleaning.figures
  @cleanings[at].shown = @recalling(cleaning)
  @cleanings[at].figures_shown = cleaning.figures
}

fn Model.check(edit self, lab: Lab, person: Person, at: Int) {
  edit cleaning = @cleanings[at]
  call = Server.recalls.check(cleaning.pair.area, cleaning.number, calls.Seen.of(cleaning.shown))
  is_allowed = person is not :rosa and cleaning.minutes is some(1..=10_080)
  expect is_accepted(() => client(lab, person).send(call)) == is_allowed
  if is_allowed { cleaning.covered.extend(cleaning.shown) }
}

// ## A day

// `kind` is below 39, and 0 records a patch.
fn Model.do_testing(edit self, lab: Lab, edit rng: random.Rng, kind: Int) {
  // Most of the work is on one pair, so that the steps bear on each other.
  pairs = List.filled(3, Pair { area: lab.mantle, method: lab.agar })
    + [Pair { area: lab.mantle, method: lab.resin }, Pair { area: lab.sky, method: lab.agar }]

  (pair, person) = (pairs[rng.below(pairs.size)], Person.all[rng.below(4)])
  patch = rng.below(max(@patches.size, 1))
  report = @reports.find_last_where(it => it.stands)
  match kind {
    0..=1 => @record(lab, pair, durations[rng.below(3)])
    2..=7 => @rate(lab, person, patch, Cleanliness.all[2 + rng.below(2)])
    8..=9 => @rate(lab, person, patch, Cleanliness.all[rng.below(2)])
    10 => @take_back(lab, person, patch)
    11 => @strike_out(lab, person, patch)
    12..=15 => @report(lab, person, patch)
    16..=18 => if report is some(at) { @withdraw(lab, @reports[at].author, at) }
    19 => if not @reports.is_empty() { @withdraw(lab, person, rng.below(@reports.size)) }
    20..=23 => @open(lab, patch)
    24..=28 => @sign(lab, :head)
    29 => @sign(lab, person)
    30 => @revoke(lab, person, pair.area)
    31..=33 => @photograph(lab, person, patch)
    34..=36 => @remove_photo(lab, patch)
    37 => record_another_recipe(lab, pair)
    else => {
      kill()
      start([])
    }
  }
}

fn Model.do_cleaning(edit self, lab: Lab, edit rng: random.Rng) {
  (person, place) = (Person.all[rng.below(4)], places[rng.below(places.size)])
  minutes = real_minutes[rng.below(real_minutes.size)]
  at = rng.below(max(@cleanings.size, 1))
  match if @cleanings.is_empty() { 0 } else { rng.below(20) } {
    0..=3 => @start(lab, person, lab.mantle, place, rng.below(4) == 0)
    4 => @start(lab, person, lab.sky, place, false)
    5..=8 => @finish(lab, person, at, minutes)
    9 => @report_cleaning(lab, person, at)
    10..=12 => @look(lab, at)
    13..=15 => @check(lab, person, at)
    16..=17 => @correct(lab, person, at, minutes)
    else => {
      @look(lab, at)
      @correct(lab, @cleanings[at].finished_by else :head, at, minutes)
      if rng.below(3) == 0 { @report_cleaning(lab, person, at) }
    }
  }
}

test "the server agrees with a plain model of the lab" (seed: u32) with scenarios {
  set_time_limit(2m)
  play(() => {
    lab = open_lab()
    var rng = random.new(seed), model = Model {}
    for step in 0..120 {
      kind = if step < 4 { 0 } else { rng.below(39) }
      model.do_testing(lab, edit rng, kind)
      model.compare(lab)
    }
  })
}

test "the server agrees with the model on a day of cleaning" (seed: u32) with scenarios {
  set_time_limit(2m)
  play(() => {
    lab = open_lab()
    var rng = random.new(seed), model = Model {}
    for area in [copy lab.mantle, copy lab.sky] {
      for minutes in durations { model.record(lab, Pair { area, method: lab.agar }, minutes) }
      ten_minutes = model.patches.size - 2
      model.rate(lab, :anna, ten_minutes, :clean_enough)
      model.open(lab, ten_minutes)
      model.sign(lab, :head)
    }

    for step in 0..120 {
      kind = rng.below(2 * 39)
      if step > 15 and kind < 39 {
        model.do_testing(lab, edit rng, kind)
      } else {
        model.do_cleaning(lab, edit rng)
      }

      model.compare(lab)
      model.compare_cleanings(lab)
    }
  })
}
