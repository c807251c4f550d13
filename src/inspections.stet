// All that's known of one cleaning, for a conservator who goes to look at it.
import server/backend { User }
import ./access
import ./account
import ./cleanings { ShownCleaning }
import ./corrections { Figure }
import ./recalls
import ./records { CleaningKey }
import ./reports { ShownReport }
import ./state { State }

pub data ShownCheck { key id: Text, by: Text, at: Moment }

// `filed` has the reports on the cleaning itself. One query gives all of this, so that no part of
// the screen is newer than another.
pub data Inspection {
  cleaning: ShownCleaning,
  figures: List<Figure>,
  may_correct: Bool,
  recalled_by: List<ShownReport>,
  filed: List<ShownReport>,
  checks: List<ShownCheck>,
}

export query of_cleaning(user: User, db: State, area_id: Text, number: Int) -> Inspection {
  claim if succeeds { cleanings.is_true_to(db, (area_id, number), result.cleaning) }
  claim if succeeds {
    every report: Int {
      (any it in result.recalled_by { it.number == report })
        == recalls.is_recalled_by(db, (area_id, number), report)
    }
  }

  claim if succeeds and db.cleanings.row((area_id, number))?.finish is some(finish) {
    corrections.are_on_record(db, (area_id, number), finish, result.figures)
  }

  key: CleaningKey = (area_id, number)
  cleaning = cleanings.find(db, key)
  caller = access.reader(user)
  filed = reports.shown(db, caller, area_id, cleaning.method_id)
  recalling = recalls.recalled_by(db, key, cleaning)
  Inspection {
    cleaning: cleanings.shown(db, key, cleaning),
    figures: if cleaning.finish is some(finish) {
      corrections.figures(db, key, finish)
    } else {
      []
    },
    may_correct: cleaning.finish is some(finish) and caller.may_correct(finish),
    recalled_by: filed.filter(report => recalling.has(report.number)),
    filed: filed.filter(report => report.subject is :cleaning(harmed, _) and harmed == number),
    checks: db.checks.all().under(key).map(row => ShownCheck {
      id: row.key().2,
      by: account.name_of(db, row.value().by),
      at: row.value().at,
    }),
  }
}
