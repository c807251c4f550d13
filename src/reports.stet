// Reports of harm to the paint.
import calls
import server/backend { Tx, User }
import ../share/harms { Harm }
import ./access { Caller }
import ./account
import ./cleanings { Applied }
import ./corrections
import ./evidence
import ./patches
import ./recalls
import ./records { Cleaning, CleaningKey, Note, Reason, Report, ReportKey, Retraction, Subject }
import ./retractions { ShownRetraction }
import ./roles { Role }
import ./state { State }

pub type ShownSubject = patch(number: Int) | cleaning(number: Int, place: Text)

pub data ShownReport {
  area_id: Text,
  method_id: Text,
  key number: Int,
  subject: ShownSubject,
  minutes: Int,
  harm: Harm,
  description: Text,
  author: Text,
  at: Moment,
  withdrawal: ShownRetraction?,
  may_withdraw: Bool,
}

// Whether each saved report is in the list, with what it says and whether it has been withdrawn.
pub spec fn are_all_listed(db: State, area_id: Str, method_id: Str, listed: [ShownReport]) -> Bool {
  every number: Int {
    if db.reports.row((area_id, method_id, number)) is some(report) {
      any it in listed { it.number == number and says_the_same(it, report) }
    }
  }
}

spec fn says_the_same(it: ShownReport, report: Report) -> Bool {
  it.minutes == report.minutes
    and it.harm == report.harm
    and it.description == report.description
    and (it.withdrawal is none) == (report.withdrawal is none)
}

// Gives every report for an area and a method, the newest first.
pub fn shown(db: State, caller: Caller, area_id: Str, method_id: Str) -> List<ShownReport> {
  claim are_all_listed(db, area_id, method_id, result)

  evidence.reports(db, area_id, method_id).reversed().map(((number, report)) => {
    ShownReport {
      area_id,
      method_id,
      number,
      subject: shown_subject(db, area_id, report.subject),
      minutes: report.minutes,
      harm: report.harm,
      description: report.description,
      author: account.name_of(db, report.author_id),
      at: report.at,
      withdrawal: retractions.shown(db, report.withdrawal),
      may_withdraw: report.stands() and caller.may_withdraw(report),
    }
  })
}

fn shown_subject(db: State, area_id: Str, subject: Subject) -> ShownSubject {
  match subject {
    :patch(number) => :patch(number)
    :cleaning(number) => {
      cleaning = db.cleanings.get((area_id, number)) else panic("a cleaning is never deleted")
      :cleaning(number, cleaning.place)
    }
  }
}

pub fn any_stands_on_patch(db: State, area_id: Str, patch: Int) -> Bool {
  // A rule and the mutation that it judges both go by this.
  claim result == any key: ReportKey {
    key.0 == area_id
      and db.reports.row(key) is some(report)
      and report.subject == :patch(patch)
      and report.withdrawal is none
  }

  db.reports.all()
    .under(area_id)
    .to_list()
    .any(((_, report)) => report.subject == :patch(patch) and report.stands())
}

pub fn any_stands_on_cleaning(db: State, key: CleaningKey, cleaning: Cleaning) -> Bool {
  // A rule and the mutation that it judges both go by this too.
  claim if db.cleanings.row(key) == cleaning { result == recalls.has_harm_reported(db, key) }

  evidence.standing_reports(db, key.0, cleaning.method_id)
    .any(report => report.subject == :cleaning(key.1))
}

export query of_patch(user: User, db: State, area_id: Text, number: Int) -> List<ShownReport> {
  patch = patches.find(db, (area_id, number))
  shown(db, access.reader(user), area_id, patch.method_id)
    .filter(report => report.subject == :patch(number))
}

// Nothing about the patch or its area ever stops a conservator from reporting harm.
export mutation add(
  edit db: State,
  edit tx: Tx,
  area_id: Text,
  number: Int,
  harm: Harm,
  description: Note,
) {
  spec reported = old db.patches.row((area_id, number))
  claim succeeds == (old tx.role >= Role.conservator.rank() and reported is not none)

  // One report is enough to rule out its patch's duration, and so every longer one.
  claim if succeeds and reported is some(patch) {
    evidence.is_ruled_out(db, area_id, patch.method_id, patch.minutes)
  }

  claim if succeeds and reported is some(patch) {
    count = db.reports.count_in(:under((area_id, patch.method_id)))
    db.reports.row((area_id, patch.method_id, count)) is some(saved)
      and saved.subject == :patch(number)
      and saved.harm == harm
      and saved.description == description
  }

  access.writer(tx).check_may_inspect()
  patch = patches.find(db, (area_id, number))
  file(edit db, area_id, patch.method_id, Report {
    subject: :patch(number),
    minutes: patch.minutes,
    harm,
    description,
    author_id: tx.user_id,
    at: tx.now,
  })
}

// `shown_minutes` is the figure from which its author was told that it would rule out.
export mutation add_on_cleaning(
  edit db: State,
  edit tx: Tx,
  area_id: Text,
  number: Int,
  shown_minutes: Int,
  harm: Harm,
  description: Note,
) {
  spec reported = old db.cleanings.row((area_id, number))
  claim succeeds
    == (old tx.role >= Role.conservator.rank()
      and reported?.finish is some(done)
      and corrections.latest_figure(old db, (area_id, number), done) == shown_minutes
      and shown_minutes > 0)

  // It never rules out less than its author was told, or more.
  claim if succeeds {
    every key: ReportKey {
      if db.reports.row(key) is some(saved) and old db.reports.row(key) is none {
        saved.minutes == shown_minutes
      }
    }
  }

  claim if succeeds and reported is some(cleaning) {
    count = db.reports.count_in(:under((area_id, cleaning.method_id)))
    evidence.is_ruled_out(db, area_id, cleaning.method_id, shown_minutes)
      and db.reports.row((area_id, cleaning.method_id, count)) is some(saved)
      and saved.subject == :cleaning(number)
      and saved.harm == harm
      and saved.description == description
  }

  access.writer(tx).check_may_inspect("a cleaning")
  Applied { method_id, minutes } = cleanings.find_applied(db, (area_id, number))

  // The code has the new figure, so the dialog can show it even if the signal is lost again.
  if minutes != shown_minutes {
    refusal = calls.invalid(
      "Not saved: no harm is on record yet from this report. The cleaning has been corrected to {minutes} min. Read what the report now rules out, and send it again."
    )
    fail refusal.with_code("corrected_to_{minutes}")
  }

  file(edit db, area_id, method_id, Report {
    subject: :cleaning(number),
    minutes,
    harm,
    description,
    author_id: tx.user_id,
    at: tx.now,
  })
}

fn file(edit db: State, area_id: Str, method_id: Str, take report: Report) {
  earlier = db.reports.count_under((area_id, method_id))
  db.reports.insert((area_id, method_id, earlier + 1), report)
}

export mutation withdraw(
  edit db: State,
  edit tx: Tx,
  area_id: Text,
  method_id: Text,
  number: Int,
  reason: Reason,
) {
  spec named = (area_id, method_id, number)
  claim succeeds
    == (old db.reports.row(named) is some(was)
      and was.author_id == old tx.user_id
      and was.withdrawal is none)
  claim if succeeds { db.reports.row(named)?.withdrawal?.reason == reason }
  claim db.reports.differs_only_at(old db.reports, named)

  key = (area_id, method_id, number)
  report = db.reports.get(key) else fail calls.not_found("There's no such report.")
  if not access.writer(tx).may_withdraw(report) {
    fail calls.forbidden("Only its author can withdraw a report of harm.")
  }

  if not report.stands() { fail calls.invalid("You've already withdrawn this report.") }
  db.reports.put(key, Report {
    ..report,
    withdrawal: Retraction { by: tx.user_id, at: tx.now, reason },
  })
}
