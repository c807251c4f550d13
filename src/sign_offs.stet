// The head conservator's decision on how an area is to be cleaned.
import calls
import json { Json }
import server/backend { Tx }
import ./access
import ./evidence
import ./invariants
import ./records { Note, Reason, Retraction, SignOff }
import ./roles { Role }
import ./state { State }
import ./treatments

// What the screen of evidence had when it was opened. Reports and sign-offs are never deleted, so
// if their counts are the same, none has arrived since.
pub data Basis { finding: Int?, reports: Int, sign_offs: Int }

pub Basis is Json

pub fn basis(db: State, area_id: Str, method_id: Str) -> Basis {
  // The finding is shorter than every duration at which a report of harm stands.
  claim if result.finding is some(found) {
    not evidence.is_ruled_out(db, area_id, method_id, found)
  }

  Basis {
    finding: evidence.gather(db, area_id, method_id).finding(),
    reports: db.reports.count_under((area_id, method_id)),
    sign_offs: db.sign_offs.count_under(area_id),
  }
}

export mutation sign(
  edit db: State,
  edit tx: Tx,
  area_id: Text,
  method_id: Text,
  opened: Basis,
  instructions: Note,
) {
  spec is_current = opened.finding == evidence.gather(old db, area_id, method_id).finding()
    and opened.reports == old db.reports.count_in(:under((area_id, method_id)))
    and opened.sign_offs == old db.sign_offs.count_in(:under(area_id))
  claim succeeds == (old tx.role >= Role.head.rank() and is_current and opened.finding is not none)

  // What's saved is what the head was looking at.
  claim if succeeds {
    db.sign_offs.row((area_id, opened.sign_offs + 1)) is some(signed)
      and signed.method_id == method_id
      and signed.minutes == opened.finding
      and signed.instructions == instructions
  }

  // No report that came after those on the screen is signed past, and the treatment can be used.
  claim if succeeds and invariants.is_numbered(old db) {
    treatments.is_approved(db, area_id) and every number: Int {
      if number > opened.reports { db.reports.row((area_id, method_id, number)) is none }
    }
  }

  access.writer(tx).check_is_head()
  current = basis(db, area_id, method_id)
  minutes = minutes_to_sign(opened, current)
  sign_off = SignOff {
    method_id,
    minutes,
    reports_seen: opened.reports,
    tally: evidence.gather(db, area_id, method_id).tally(minutes),
    instructions,
    signed_by: tx.user_id,
    at: tx.now,
  }

  db.sign_offs.insert((area_id, current.sign_offs + 1), sign_off)
  prove db.sign_offs.count_in(:under(area_id)) == current.sign_offs + 1
  prove not evidence.is_ruled_out(old db, area_id, method_id, minutes)
}

fn minutes_to_sign(opened: Basis, current: Basis) -> Int {
  // `State.rules` would hold if everything were refused, so this says exactly when it's accepted.
  claim succeeds == (opened == current and opened.finding is not none)
  claim if succeeds { opened.finding == result }

  if opened.reports != current.reports {
    fail calls.invalid(
      "Not signed: harm was reported after you opened this screen. Read the report first."
    )
  }

  if opened.sign_offs != current.sign_offs {
    fail calls.invalid(
      "Not signed: a treatment was signed off for this area after you opened this screen."
    )
  }

  minutes = opened.finding else fail calls.invalid("Not signed: there was no finding to sign off.")
  if current.finding != minutes {
    fail calls.invalid(
      "Not signed: {minutes} min isn't the shortest safe application that most inspectors now call clean enough."
    )
  }

  minutes
}

// This leaves the area with no treatment. The one that it replaced doesn't come back.
export mutation revoke(edit db: State, edit tx: Tx, area_id: Text, number: Int, reason: Reason) {
  access.writer(tx).check_is_head()
  signed =
    db.sign_offs.get((area_id, number)) else fail calls.not_found("There's no such sign-off.")
  if signed.revocation is not none {
    fail calls.invalid("That sign-off has already been revoked.")
  }

  if number != db.sign_offs.count_under(area_id) {
    fail calls.invalid("That sign-off has been replaced by a newer one.")
  }

  revocation = Retraction { by: tx.user_id, at: tx.now, reason }
  db.sign_offs.put((area_id, number), SignOff { ..signed, revocation })
}
