// The tests behind `State.rules`. Each says whether one change, from `before` to `after`, keeps a
// rule. They look at the rows themselves, and not at what a mutation was asked to do.
import ./account
import ./cleanings
import ./evidence
import ./invariants
import ./records { Cleaning, CleaningKey, Patch, PatchKey, Report, SignOff }
import ./reports
import ./roles { Role }
import ./state { State }
import ./treatments

// ## People

pub fn new_names_are_free(before: State, after: State) -> Bool {
  after.names.all_changes(before.names, (id, _, new_name) => {
    name = new_name else return true
    account.is_name_free(after, id, name)
  })
}

// ## Patches, areas and methods

pub fn patches_are_own(before: State, after: State, user_id: Str) -> Bool {
  after.patches.all_new_values(before.patches, patch => patch.recorded_by, id => id == user_id)
}

// A patch that's already on record keeps whatever date it has.
pub fn new_patches_are_from_1900_on(before: State, after: State) -> Bool {
  after.patches.all_changes(before.patches, (_, old_patch, new_patch) => {
    old_patch is not none or (new_patch is some(patch) and patch.applied_on.year >= 1900)
  })
}

pub fn patches_are_only_struck_out(before: State, after: State, user_id: Str, rank: Int) -> Bool {
  after.patches.all_changes(before.patches, (key, old_patch, new_patch) => {
    was = old_patch else return true
    patch = new_patch else return false
    is_own_slip = was.recorded_by == user_id and after.ratings.count_under(key) == 0
    (is_own_slip or rank >= Role.head.rank())
      and patch.struck_out?.by == user_id
      and Patch { ..patch, struck_out: none } == was
  })
}

pub fn patches_have_an_area_and_a_method(before: State, after: State) -> Bool {
  after.patches.all_changes(before.patches, (key, old_patch, new_patch) => {
    old_patch is not none
      or (new_patch is some(patch)
        and after.areas.has(key.0)
        and after.methods.has(patch.method_id))
  })
}

pub fn areas_and_methods_take_free_names(before: State, after: State) -> Bool {
  are_areas_apart = after.areas.all_new_values(
    before.areas,
    area => area.details.name_key(),
    name => after.areas.count_by(it => it.name, name) == 1,
  )

  are_methods_apart = after.methods.all_new_values(
    before.methods,
    method => method.details.name_key(),
    name => after.methods.count_by(it => it.name, name) == 1,
  )

  are_areas_apart and are_methods_apart
}

pub fn tried_methods_are_kept(before: State, after: State) -> Bool {
  after.methods.all_changes(before.methods, (id, old_method, _) => {
    old_method is none or is_untried(after, id)
  })
}

fn is_untried(db: State, method_id: Str) -> Bool {
  // The mutations go by the same index, so only this claim would notice a patch missing from it.
  claim if result {
    every key: PatchKey { db.patches.row(key)?.method_id != method_id }
  }

  db.patches.count_by(it => it.method, method_id) == 0
}

pub fn tested_areas_keep_their_names(before: State, after: State) -> Bool {
  after.areas.all_changes(before.areas, (id, old_area, new_area) => {
    was = old_area else return true
    after.patches.count_under(id) == 0
      or (new_area is some(area)
        and area.details.painting == was.details.painting
        and area.details.name == was.details.name)
  })
}

// ## Ratings

pub fn ratings_are_own(before: State, after: State, user_id: Str, rank: Int) -> Bool {
  after.ratings.all_changes(before.ratings, (key, _, _) => {
    key.2 == user_id and rank >= Role.conservator.rank()
  })
}

// A rating that was given before its patch was struck out may stay, or be taken back.
pub fn ratings_are_of_patches_that_count(before: State, after: State) -> Bool {
  after.ratings.all_changes(before.ratings, (key, _, rating) => {
    rating is none
      or (after.patches.get((key.0, key.1)) is some(patch) and patch.struck_out is none)
  })
}

// ## Reports of harm

// The report has to be filed under its subject's own method and minutes, or it would rule out the
// wrong treatment.
pub fn new_reports_are_genuine(before: State, after: State, user_id: Str, rank: Int) -> Bool {
  after.reports.all_changes(before.reports, (key, old_report, new_report) => {
    if old_report is not none { return true }
    report = new_report else return true
    rank >= Role.conservator.rank()
      and report.author_id == user_id
      and report.withdrawal is none
      and invariants.matches_its_subject(after, key, report)
  })
}

pub fn reports_are_only_withdrawn(before: State, after: State, user_id: Str) -> Bool {
  after.reports.all_changes(before.reports, (_, old_report, new_report) => {
    was = old_report else return true
    report = new_report else return false
    was.author_id == user_id
      and report.withdrawal?.by == user_id
      and Report { ..report, withdrawal: none } == was
  })
}

// ## Order of arrival

// A new row's number is above the count before it came, and no higher than the count after. So a
// report is new to a screen exactly if its number is above the count that the screen had.
pub fn arrivals_take_the_next_number(before: State, after: State) -> Bool {
  are_patches_next = after.patches.all_changes(before.patches, (key, was, _) => {
    was is not none or before.patches.count_under(key.0) < key.1 <= after.patches.count_under(key.0)
  })

  are_reports_next = after.reports.all_changes(before.reports, (key, was, _) => {
    trial = (key.0, key.1)
    was is not none or before.reports.count_under(trial) < key.2 <= after.reports.count_under(trial)
  })

  are_sign_offs_next = after.sign_offs.all_changes(before.sign_offs, (key, was, _) => {
    was is not none
      or before.sign_offs.count_under(key.0) < key.1 <= after.sign_offs.count_under(key.0)
  })

  are_cleanings_next = after.cleanings.all_changes(before.cleanings, (key, was, _) => {
    was is not none
      or before.cleanings.count_under(key.0) < key.1 <= after.cleanings.count_under(key.0)
  })

  are_corrections_next = after.corrections.all_changes(before.corrections, (key, was, _) => {
    cleaning = (key.0, key.1)
    was is not none
      or before.corrections.count_under(cleaning) < key.2 <= after.corrections.count_under(cleaning)
  })

  are_patches_next
    and are_reports_next
    and are_sign_offs_next
    and are_cleanings_next
    and are_corrections_next
}

// ## Sign-offs

// `holds` is given each new sign-off, and its area's id.
inline fn all_new_sign_offs(before: State, after: State, holds: fn(Text, SignOff) -> Bool) -> Bool {
  after.sign_offs.all_changes(before.sign_offs, (key, old_sign_off, new_sign_off) => {
    if old_sign_off is none and new_sign_off is some(signed) { holds(key.0, signed) } else { true }
  })
}

pub fn sign_offs_are_by_a_head(before: State, after: State, user_id: Str, rank: Int) -> Bool {
  all_new_sign_offs(before, after, (_, signed) => {
    signed.signed_by == user_id and rank >= Role.head.rank()
  })
}

// This reads the reports for itself, so that a mistake in working out the finding can't fool it.
pub fn sign_offs_are_harmless(before: State, after: State) -> Bool {
  all_new_sign_offs(before, after, (area_id, signed) => {
    is_harmless(after, area_id, signed.method_id, signed.minutes)
  })
}

fn is_harmless(db: State, area_id: Str, method_id: Str, minutes: Int) -> Bool {
  claim result == (not evidence.is_ruled_out(db, area_id, method_id, minutes))

  filed = db.reports.all().under((area_id, method_id)).to_list()
  prove every (key, report) in filed { db.reports.row((area_id, method_id, key.2)) == report }
  filed.all(((_, report)) => report.withdrawal is not none or report.minutes > minutes)
}

pub fn sign_offs_are_up_to_date(before: State, after: State) -> Bool {
  all_new_sign_offs(before, after, (area_id, signed) => {
    signed.reports_seen == after.reports.count_under((area_id, signed.method_id))
  })
}

pub fn sign_offs_are_the_finding(before: State, after: State) -> Bool {
  all_new_sign_offs(before, after, (area_id, signed) => {
    evidence.gather(before, area_id, signed.method_id).finding() == signed.minutes
  })
}

pub fn sign_offs_have_the_true_tally(before: State, after: State) -> Bool {
  all_new_sign_offs(before, after, (area_id, signed) => {
    evidence.gather(before, area_id, signed.method_id).tally(signed.minutes) == signed.tally
  })
}

pub fn sign_offs_are_only_revoked(before: State, after: State, user_id: Str, rank: Int) -> Bool {
  after.sign_offs.all_changes(before.sign_offs, (_, old_sign_off, new_sign_off) => {
    was = old_sign_off else return true
    signed = new_sign_off else return false
    rank >= Role.head.rank()
      and signed.revocation?.by == user_id
      and SignOff { ..signed, revocation: none } == was
  })
}

// ## Photographs

pub fn photos_are_own(before: State, after: State, user_id: Str) -> Bool {
  after.photos.all_old_rows(before.photos, photo => photo.added_by == user_id)
    and after.photos.all_new_values(before.photos, photo => photo.added_by, id => id == user_id)
}

// A photograph that's replaced is lost too.
pub fn photos_of_harm_are_kept(before: State, after: State) -> Bool {
  after.photos.all_changes(before.photos, (key, old_photo, _) => {
    old_photo is none or not reports.any_stands_on_patch(before, key.0, key.1)
  })
}

// ## Cleanings

inline fn all_new_cleanings(
  before: State,
  after: State,
  holds: fn(CleaningKey, Cleaning) -> Bool,
) -> Bool {
  after.cleanings.all_changes(before.cleanings, (key, old_cleaning, new_cleaning) => {
    if old_cleaning is none and new_cleaning is some(started) { holds(key, started) } else { true }
  })
}

pub fn cleanings_are_own(before: State, after: State, user_id: Str, now: Moment) -> Bool {
  all_new_cleanings(before, after, (_, started) => {
    started.started_by == user_id and started.started_at == now and started.finish is none
  })
}

pub fn cleanings_start_approved(before: State, after: State) -> Bool {
  all_new_cleanings(before, after, (key, started) => {
    after.sign_offs.get((key.0, started.sign_off)) is some(signed)
      and signed.method_id == started.method_id
      and signed.minutes == started.signed_minutes
      and not treatments.has_ended(after, (key.0, started.sign_off))
  })
}

pub fn cleanings_take_free_places(before: State, after: State) -> Bool {
  all_new_cleanings(
    before,
    after,
    (key, started) => cleanings.is_place_free(after, key, started.place),
  )
}

pub fn cleanings_are_only_finished(before: State, after: State, user_id: Str, now: Moment) -> Bool {
  after.cleanings.all_changes(before.cleanings, (_, old_cleaning, new_cleaning) => {
    was = old_cleaning else return true
    cleaning = new_cleaning else return false
    cleaning.finish?.by == user_id
      and cleaning.finish?.at == now
      and Cleaning { ..cleaning, finish: none } == was
  })
}

// ## Corrections

pub fn corrections_are_own(
  before: State,
  after: State,
  user_id: Str,
  rank: Int,
  now: Moment,
) -> Bool {
  after.corrections.all_changes(before.corrections, (key, _, new_correction) => {
    made = new_correction else return true
    finish = before.cleanings.get((key.0, key.1))?.finish else return false
    (finish.by == user_id or rank >= Role.head.rank()) and made.by == user_id and made.at == now
  })
}

// The first figure is in the cleaning's own row, which `cleanings_are_only_finished` keeps.
pub fn corrections_are_kept(before: State, after: State) -> Bool {
  after.corrections.all_old_rows(before.corrections, _ => false)
}

pub fn harmed_cleanings_keep_their_minutes(before: State, after: State) -> Bool {
  after.corrections.all_changes(before.corrections, (key, _, _) => {
    cleaning = before.cleanings.get((key.0, key.1)) else return true
    not reports.any_stands_on_cleaning(before, (key.0, key.1), cleaning)
  })
}

// ## Checks

pub fn checks_are_genuine_and_kept(before: State, after: State, user_id: Str, rank: Int) -> Bool {
  after.checks.all_changes(before.checks, (key, old_check, new_check) => {
    made = new_check else return false
    cleaning = before.cleanings.get((key.0, key.1)) else return false
    old_check is none
      and rank >= Role.conservator.rank()
      and made.by == user_id
      and cleaning.finish is not none
      and made.covers.all(number => before.reports.has((key.0, cleaning.method_id, number)))
  })
}
