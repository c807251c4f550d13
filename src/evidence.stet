// Gathers the saved rows about one area and one method, for assessment.stet to judge.
import ./assessment { Evidence, Vote }
import ./records { Patch, Report, ReportKey }
import ./state { State }

// Whether this vote is what its inspector has saved about this patch, and the patch counts.
spec fn is_saved(db: State, area_id: Str, method_id: Str, number: Int, vote: Vote) -> Bool {
  db.patches.row((area_id, number)) is some(patch)
    and patch.method_id == method_id
    and patch.struck_out is none
    and patch.minutes == vote.minutes
    and db.ratings.row((area_id, number, vote.inspector)) is some(rating)
    and vote.is_clean_enough == (rating.cleanliness is :clean_enough | :fully_clean)
}

// Whether a saved report that hasn't been withdrawn is of harm at this duration or a shorter one.
pub spec fn is_ruled_out(db: State, area_id: Str, method_id: Str, minutes: Int) -> Bool {
  any number: Int {
    db.reports.row((area_id, method_id, number)) is some(report)
      and report.withdrawal is none
      and report.minutes <= minutes
  }
}

pub fn gather(db: State, area_id: Str, method_id: Str) -> Evidence {
  // Every rating that counts is a vote, and there are no others.
  claim every number: Int {
    every vote: Vote {
      if is_saved(db, area_id, method_id, number, vote) { result.votes.has(vote) }
    }
  }

  claim every vote in result.votes {
    any number: Int { is_saved(db, area_id, method_id, number, vote) }
  }

  // No report that stands is overlooked.
  claim every number: Int {
    if db.reports.row((area_id, method_id, number)) is some(report) and report.withdrawal is none {
      result.harmful.has(report.minutes)
    }
  }

  // Nothing else is taken for harm: no withdrawn report, and none on another area or method.
  claim every minutes in result.harmful {
    any number: Int {
      db.reports.row((area_id, method_id, number)) is some(report)
        and report.withdrawal is none
        and report.minutes == minutes
    }
  }

  Evidence {
    votes: votes(db, area_id, method_id),
    harmful: standing_reports(db, area_id, method_id).map(report => Int(report.minutes)),
  }
}

// Gives each report with its number, in order of arrival, including any that were withdrawn.
pub fn reports(db: State, area_id: Str, method_id: Str) -> List<(Int, Report)> {
  claim every (number, report) in result { db.reports.row((area_id, method_id, number)) == report }
  claim every number: Int {
    if db.reports.row((area_id, method_id, number)) is some(report) { result.has((number, report)) }
  }

  db.reports.all().under((area_id, method_id)).to_list().map(((key, report)) => (key.2, report))
}

// Gives those that haven't been withdrawn.
pub fn standing_reports(db: State, area_id: Str, method_id: Str) -> List<Report> {
  claim every report in result {
    report.withdrawal is none
      and any number: Int { db.reports.row((area_id, method_id, number)) == report }
  }

  claim every number: Int {
    if db.reports.row((area_id, method_id, number)) is some(report) and report.withdrawal is none {
      result.has(report)
    }
  }

  filed = db.reports.all().under((area_id, method_id)).values()
  prove every report in filed {
    any key: ReportKey {
      key.0 == area_id and key.1 == method_id and db.reports.row(key) == report
    }
  }

  filed.into_filtered(report => report.stands())
}

// Gives each patch with its number.
pub fn patches(db: State, area_id: Str, method_id: Str) -> List<(Int, Patch)> {
  claim every (number, patch) in result {
    db.patches.row((area_id, number)) == patch and patch.method_id == method_id
  }

  claim every number: Int {
    if db.patches.row((area_id, number)) is some(patch) and patch.method_id == method_id {
      result.has((number, patch))
    }
  }

  in_area = db.patches.all().under(area_id).to_list().map(((key, patch)) => (key.1, patch))
  in_area.filter(((_, patch)) => patch.method_id == method_id)
}

fn votes(db: State, area_id: Str, method_id: Str) -> List<Vote> {
  claim every number: Int {
    every vote: Vote {
      if is_saved(db, area_id, method_id, number, vote) { result.has(vote) }
    }
  }

  claim every vote in result {
    any number: Int { is_saved(db, area_id, method_id, number, vote) }
  }

  counted = patches(db, area_id, method_id).filter(((_, patch)) => patch.struck_out is none)
  counted.flat_map(((number, patch)) => votes_on(db, area_id, number, patch.minutes))
}

fn votes_on(db: State, area_id: Str, number: Int, minutes: Int) -> List<Vote> {
  claim every vote: Vote {
    result.has(vote)
      == (vote.minutes == minutes
        and db.ratings.row((area_id, number, vote.inspector)) is some(rating)
        and vote.is_clean_enough == (rating.cleanliness is :clean_enough | :fully_clean))
  }

  db.ratings.all().under((area_id, number)).to_list().map(((key, rating)) => Vote {
    inspector: key.2,
    minutes,
    is_clean_enough: rating.cleanliness.is_clean_enough,
  })
}
