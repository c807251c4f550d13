// How clean each conservator finds a patch.
import calls
import server/backend { Tx, User }
import ../share/cleanliness { Cleanliness }
import ./access
import ./account
import ./patches
import ./records { PatchKey, Rating }
import ./roles { Role }
import ./state { State }

pub data ShownRating {
  key inspector_id: Text,
  inspector: Text,
  cleanliness: Cleanliness,
  at: Moment,
}

// `all` includes the caller's own.
pub data PatchRatings { mine: Cleanliness?, all: List<ShownRating> }

// Gives a patch's ratings in order of the inspectors' names.
pub fn shown(db: State, patch: PatchKey) -> List<ShownRating> {
  var found = db.ratings.all().under(patch).map(row => ShownRating {
    inspector_id: row.key().2,
    inspector: account.name_of(db, row.key().2),
    cleanliness: row.value().cleanliness,
    at: row.value().at,
  })

  found.sort_by(rating => rating.inspector[..])
  found
}

export query of_patch(user: User, db: State, area_id: Text, number: Int) -> PatchRatings {
  PatchRatings {
    mine: db.ratings.get((area_id, number, user.id))?.cleanliness,
    all: shown(db, (area_id, number)),
  }
}

// This replaces any rating that the caller gave before.
export mutation rate(
  edit db: State,
  edit tx: Tx,
  area_id: Text,
  number: Int,
  cleanliness: Cleanliness,
) {
  spec counts = old db.patches.row((area_id, number)) is some(patch) and patch.struck_out is none
  claim succeeds == (old tx.role >= Role.conservator.rank() and counts)
  claim if succeeds {
    db.ratings.row((area_id, number, tx.user_id))?.cleanliness == cleanliness
  }

  claim db.ratings.differs_only_at(old db.ratings, (area_id, number, tx.user_id))

  access.writer(tx).check_may_inspect()
  if patches.find(db, (area_id, number)).struck_out is not none {
    fail calls.invalid("That patch has been struck out, so its ratings don't count.")
  }

  db.ratings.put((area_id, number, tx.user_id), Rating { cleanliness, at: tx.now })
}

// For someone who has rated the wrong patch.
export mutation take_back(edit db: State, edit tx: Tx, area_id: Text, number: Int) {
  access.writer(tx).check_may_inspect()
  db.ratings.remove((area_id, number, tx.user_id))
}
