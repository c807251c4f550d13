// Gathers the saved rows about one area and one method, for assessment.stet to judge.
import ./assessment { Evidence, Vote }
import ./records { Patch, Report }
import ./state { State }

pub fn gather(db: State, area_id: Str, method_id: Str) -> Evidence {
  // No report that stands is overlooked.
  claim every number: Int {
    if db.reports.row((area_id, method_id, number)) is some(report) and report.withdrawal is none {
      result.harmful.has(report.minutes)
    }
  }

  standing = reports(db, area_id, method_id).filter(report => report.stands())
  Evidence {
    votes: votes(db, area_id, method_id),
    harmful: standing.map(report => Int(report.minutes)),
  }
}

// Gives them in order of arrival, including any that were withdrawn.
pub fn reports(db: State, area_id: Str, method_id: Str) -> List<Report> {
  db.reports.all().under((area_id, method_id)).values()
}

// Gives each patch with its number.
pub fn patches(db: State, area_id: Str, method_id: Str) -> List<(Int, Patch)> {
  in_area = db.patches.all().under(area_id).map(row => (row.key().1, row.value()))
  in_area.filter(((_, patch)) => patch.method_id == method_id)
}

fn votes(db: State, area_id: Str, method_id: Str) -> List<Vote> {
  counted = patches(db, area_id, method_id).filter(((_, patch)) => patch.struck_out is none)
  counted.flat_map(((number, patch)) => {
    db.ratings.all().under((area_id, number)).map(row => Vote {
      inspector: row.key().2,
      minutes: patch.minutes,
      is_clean_enough: row.value().cleanliness.is_clean_enough,
    })
  })
}
