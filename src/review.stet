// The evidence for one method on one area, which is what a treatment is signed off on.
import calls
import fields
import server/backend { User }
import ./access
import ./areas { NamedArea }
import ./evidence
import ./methods
import ./patches { ShownPatch }
import ./ratings { ShownRating }
import ./reports { ShownReport }
import ./sign_offs { Basis }
import ./state { State }
import ./treatments { Treatment }
import ./trials { Trial }

pub data RatedPatch { patch: ShownPatch, given: List<ShownRating> }

pub RatedPatch is fields.Fields

// One query gives all of this, so that no part of the screen is newer than another.
pub data Dossier {
  area: NamedArea,
  recipe: Text,
  trial: Trial,
  rated: List<RatedPatch>,
  filed: List<ShownReport>,
  treatment: Treatment?,  // The area's latest, which may be by another method.
  basis: Basis,
}

export query dossier(user: User, db: State, area_id: Text, method_id: Text) -> Dossier {
  // What's offered for signing is the step that the ladder marks.
  claim if succeeds {
    result.trial.method_id == method_id
      and trials.is_true_to(db, area_id, result.trial)
      and result.basis.finding == result.trial.finding
      and treatments.is_latest_of(db, area_id, result.treatment)
  }

  // Every report that the basis counts as seen is on the screen, under its own number.
  claim if succeeds {
    result.basis.reports == db.reports.count_in(:under((area_id, method_id)))
      and reports.are_all_listed(db, area_id, method_id, result.filed)
  }

  tried = evidence.patches(db, area_id, method_id)
  if tried.is_empty() {
    fail calls.not_found("That method hasn't been tried on that area.")
  }

  Dossier {
    area: areas.find(db, area_id),
    recipe: methods.tried(db, method_id).recipe,
    trial: trials.assess(db, area_id, method_id),
    rated: tried.map(((number, patch)) => RatedPatch {
      patch: patches.shown(db, (area_id, number), patch),
      given: ratings.shown(db, (area_id, number)),
    }),
    filed: reports.shown(db, access.reader(user), area_id, method_id),
    treatment: treatments.latest(db, area_id),
    basis: sign_offs.basis(db, area_id, method_id),
  }
}
