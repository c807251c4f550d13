// What has become of each sign-off. It's worked out from the reports whenever it's asked for, so
// there's no saved status to fall behind them.
import server/backend { User }
import ./account
import ./areas
import ./assessment { Tally }
import ./evidence
import ./methods
import ./records { Report, SignOff, SignOffKey }
import ./retractions { ShownRetraction }
import ./state { State }

// A treatment is `halted` while a report rules it out, and has `lapsed` once that's withdrawn.
pub type Standing = approved | halted | lapsed | revoked | replaced

// `finding` is the duration that the evidence points to now, which may no longer be `minutes`.
pub data Treatment {
  area_id: Text,
  key number: Int,
  method_id: Text,
  method: Text,
  recipe: Text,
  minutes: Int,
  tally: Tally,
  instructions: Text,
  signed_by: Text,
  at: Moment,
  standing: Standing,
  finding: Int?,
  revocation: ShownRetraction?,
}

// invariants.stet proves that no sign-off has a higher number than this one.
spec fn last_signed(db: State, area_id: Str) -> SignOff? {
  count = db.sign_offs.count_in(:under(area_id))
  if count <= Int.max_value() { db.sign_offs.row((area_id, count)) } else { none }
}

spec fn in_force(db: State, area_id: Str) -> SignOff? {
  signed = try last_signed(db, area_id)
  if signed.revocation is none { signed } else { none }
}

// The only reports against it were there when it was signed, and have been withdrawn.
pub spec fn is_approved(db: State, area_id: Str) -> Bool {
  in_force(db, area_id) is some(signed) and every number: Int {
    if db.reports.row((area_id, signed.method_id, number)) is some(report)
        and report.minutes <= signed.minutes {
      number <= signed.reports_seen and report.withdrawal is not none
    }
  }
}

// Whether this sign-off is its area's approved treatment: it's the latest, and that's approved.
pub spec fn is_approved_sign_off(db: State, key: SignOffKey) -> Bool {
  key.1 == db.sign_offs.count_in(:under(key.0)) and is_approved(db, key.0)
}

pub spec fn is_halted(db: State, area_id: Str) -> Bool {
  in_force(db, area_id) is some(signed)
    and evidence.is_ruled_out(db, area_id, signed.method_id, signed.minutes)
}

// Whether this is a true account of the area's latest sign-off, or none if it has had none.
pub spec fn is_latest_of(db: State, area_id: Str, treatment: Treatment?) -> Bool {
  (treatment?.standing == :approved) == is_approved(db, area_id)
    and (treatment?.standing == :halted) == is_halted(db, area_id)
    and (treatment?.standing is some(:approved | :halted | :lapsed))
      == (in_force(db, area_id) is not none)
    and (if last_signed(db, area_id) is some(signed) {
      treatment is some(it)
        and it.area_id == area_id
        and it.method_id == signed.method_id
        and it.minutes == signed.minutes
        and it.instructions == signed.instructions
        and db.methods.row(signed.method_id) is some(method)
        and it.method == method.details.name
        and it.recipe == method.details.recipe
        and it.finding == evidence.gather(db, area_id, signed.method_id).finding()
    } else {
      treatment is none
    })
}

// `reports` are those for its area and method, each with its number.
fn standing(signed: SignOff, reports: [(Int, Report)], is_latest: Bool) -> Standing {
  // Nothing stays approved once harm has been reported at its duration or a shorter one.
  claim (result is :approved)
    == (is_latest and signed.revocation is none and every (number, report) in reports {
      report.minutes > signed.minutes or (number <= signed.reports_seen and not report.stands())
    })

  claim (result is :halted)
    == (is_latest and signed.revocation is none and any (_, report) in reports {
      report.minutes <= signed.minutes and report.withdrawal is none
    })

  if signed.revocation is not none { return :revoked }
  if not is_latest { return :replaced }
  against = reports.filter(((_, report)) => report.minutes <= signed.minutes)
  if against.any(((_, report)) => report.stands()) { return :halted }
  if against.any(((number, _)) => number > signed.reports_seen) { :lapsed } else { :approved }
}

fn shown(db: State, key: SignOffKey, signed: SignOff) -> Treatment {
  // A treatment that any report rules out is never sent to a screen as approved.
  claim if result.standing is :approved {
    not evidence.is_ruled_out(db, result.area_id, result.method_id, result.minutes)
  }

  claim if db.sign_offs.row(key) == signed {
    if key.1 == db.sign_offs.count_in(:under(key.0)) {
      is_latest_of(db, key.0, result)
    } else {
      result.standing is :replaced | :revoked
    }
  }

  (area_id, number) = key
  method = methods.tried(db, signed.method_id)
  is_latest = number == db.sign_offs.count_under(area_id)
  Treatment {
    area_id,
    number,
    method_id: signed.method_id,
    method: method.name,
    recipe: method.recipe,
    minutes: signed.minutes,
    tally: signed.tally,
    instructions: signed.instructions,
    signed_by: account.name_of(db, signed.signed_by),
    at: signed.at,
    standing: standing(signed, evidence.reports(db, area_id, signed.method_id), is_latest),
    finding: evidence.gather(db, area_id, signed.method_id).finding(),
    revocation: retractions.shown(db, signed.revocation),
  }
}

pub fn latest(db: State, area_id: Str) -> Treatment? {
  claim is_latest_of(db, area_id, result)

  key: SignOffKey = (area_id, db.sign_offs.count_under(area_id))
  shown(db, key, try db.sign_offs.get(key))
}

// Gives the latest first.
export query in_area(_user: User, db: State, area_id: Text) -> List<Treatment> {
  // The area's screen takes the first for its treatment.
  claim succeeds and is_latest_of(db, area_id, result.first())
  claim succeeds and result.size == db.sign_offs.count_in(:under(area_id))
  claim succeeds and every treatment in result {
    if treatment.standing is :approved { is_latest_of(db, area_id, treatment) }
  }

  count = db.sign_offs.count_under(area_id)
  List.filled_by(count, later => {
    key: SignOffKey = (area_id, count - later)
    shown(db, key, db.sign_offs.get(key) else panic("sign-offs are numbered 1, 2, 3"))
  })
}

// Gives the sign-offs that have been halted, revoked or replaced. Every open page keeps asking for
// these, and takes the answer to confirm all the others.
export query ended(_user: User, db: State) -> List<SignOffKey> {
  claim succeeds and every key: SignOffKey {
    result.has(key) == (db.sign_offs.row(key) is not none and not is_approved_sign_off(db, key))
  }

  db.sign_offs.keys_in(:all).filter(key => has_ended(db, key))
}

pub fn has_ended(db: State, key: SignOffKey) -> Bool {
  claim if db.sign_offs.row(key) is not none { result == not is_approved_sign_off(db, key) }

  key.1 != db.sign_offs.count_under(key.0) or standing_of(db, key) is not :approved
}

pub fn standing_of(db: State, key: SignOffKey) -> Standing {
  claim (result is :approved) == is_approved_sign_off(db, key)

  is_latest = key.1 == db.sign_offs.count_under(key.0)
  signed = db.sign_offs.get(key) else panic("the key is a sign-off's")
  standing(signed, evidence.reports(db, key.0, signed.method_id), is_latest)
}

pub data SheetRow { painting: Text, area: Text, treatment: Treatment }

// Gives the latest treatment of each area that has had one.
export query sheet(_user: User, db: State) -> List<SheetRow> {
  claim succeeds and every row in result {
    is_latest_of(db, row.treatment.area_id, row.treatment)
      and db.areas.row(row.treatment.area_id) is some(area)
      and row.area == area.details.name
      and row.painting == area.details.painting
  }

  areas.in_order(db).filter_map(area => {
    treatment = try latest(db, area.id)
    SheetRow { painting: area.details.painting, area: area.details.name, treatment }
  })
}
