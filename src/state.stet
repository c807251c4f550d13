// What the server saves, and the rules that it follows. Rows are held in memory, and each change is
// synced to a log on disk before the reply is sent.
import server/members
import server/saved_state
import server/store
import ./invariants
import ./records {
  Area, AreaIndexes, Check, CheckKey, Cleaning, CleaningKey, Correction, CorrectionKey, Method,
  MethodIndexes, Name, Patch, PatchIndexes, PatchKey, Photo, PhotoKey, Rating, RatingKey, Report,
  ReportKey, SignOff, SignOffKey,
}
import ./roles { Role }
import ./rules

// Everyone in the lab may read all of these rows.
pub type State {
  // By user id. Show these to others, and not email addresses.
  pub names: store.Table<Text, Name> = store.Table(),
  pub areas: store.Table<Text, Area, store.InMemory, AreaIndexes> = store.Table(),        // by id
  pub methods: store.Table<Text, Method, store.InMemory, MethodIndexes> = store.Table(),  // by id
  pub patches: store.Table<PatchKey, Patch, store.InMemory, PatchIndexes> = store.Table(),
  pub ratings: store.Table<RatingKey, Rating> = store.Table(),
  pub reports: store.Table<ReportKey, Report> = store.Table(),
  pub sign_offs: store.Table<SignOffKey, SignOff> = store.Table(),
  pub photos: store.Table<PhotoKey, Photo> = store.Table(),
  pub cleanings: store.Table<CleaningKey, Cleaning> = store.Table(),
  pub checks: store.Table<CheckKey, Check> = store.Table(),
  pub corrections: store.Table<CorrectionKey, Correction> = store.Table(),
}

pub State is store.Tables

pub const database = saved_state.Database<State>.new()

// Users sign in with an email address that they've shown is theirs. Their session is in a cookie.
pub const store_options: saved_state.Options = saved_state.Options {
  members: members.Options {
    token_transport: :cookie,
    names: :confirmed_emails,
    // So that a head conservator who leaves can be removed by another.
    top_role: Role.head.rank(),
  },
}

pub State is saved_state.Stored {
  keeps_members = true
  keeps_jobs = true
  keeps_files = true
  staff_role = Role.head.rank()  // The lowest rank for an export that takes `Staff`.

  // This runs after every change, whichever mutation, job or sign-up made it. If a rule is broken,
  // nothing is saved. Each `proved require` has it proved that no mutation ever gets that far.
  fn rules(before: State, after: State, edit tx: saved_state.Tx) {
    // A new table won't compile until it's listed here. The rules' tests are in rules.stet,
    // under the same headings.
    State {
      names,
      areas: _,
      methods: _,
      patches: _,
      ratings: _,
      reports: _,
      sign_offs: _,
      photos: _,
      cleanings: _,
      checks: _,
      corrections: _,
    } = after

    // ## People

    only_own_name = names.all_changes(before.names, (member_id, _, _) => member_id == tx.user_id)
    own_name = tx.keeps_rule(
      "only the head can set someone else's name",
      only_own_name or tx.role >= Role.head.rank(),
    )
    proved require own_name

    free_names =
      tx.keeps_rule("nobody is given a colleague's name", rules.new_names_are_free(before, after))
    proved require free_names

    // ## Patches, areas and methods

    own_patches = tx.keeps_rule(
      "a patch is recorded in one's own name",
      rules.patches_are_own(before, after, tx.user_id),
    )
    proved require own_patches

    dated_patches = tx.keeps_rule(
      "no new patch is dated before 1900",
      rules.new_patches_are_from_1900_on(before, after),
    )
    proved require dated_patches

    kept_patches = tx.keeps_rule(
      "a patch never changes, except that it may be struck out",
      rules.patches_are_only_struck_out(before, after, tx.user_id, tx.role),
    )
    proved require kept_patches

    placed_patches = tx.keeps_rule(
      "a patch's area and method exist",
      rules.patches_have_an_area_and_a_method(before, after),
    )
    proved require placed_patches

    named_apart = tx.keeps_rule(
      "no area or method is given another's name",
      rules.areas_and_methods_take_free_names(before, after),
    )
    proved require named_apart

    kept_methods = tx.keeps_rule(
      "a method that has been tried never changes",
      rules.tried_methods_are_kept(before, after),
    )
    proved require kept_methods

    kept_areas = tx.keeps_rule(
      "an area that has patches keeps its name",
      rules.tested_areas_keep_their_names(before, after),
    )
    proved require kept_areas

    // ## Ratings

    own_ratings = tx.keeps_rule(
      "only a conservator rates a patch, and only for themselves",
      rules.ratings_are_own(before, after, tx.user_id, tx.role),
    )
    proved require own_ratings

    placed_ratings = tx.keeps_rule(
      "only a patch that exists and isn't struck out is rated",
      rules.ratings_are_of_patches_that_count(before, after),
    )
    proved require placed_ratings

    // ## Reports of harm

    true_reports = tx.keeps_rule(
      "a conservator reports harm in their own name, on a recorded patch or a finished cleaning",
      rules.new_reports_are_genuine(before, after, tx.user_id, tx.role),
    )
    proved require true_reports

    kept_reports = tx.keeps_rule(
      "a report never changes, except that its author may withdraw it",
      rules.reports_are_only_withdrawn(before, after, tx.user_id),
    )
    proved require kept_reports

    // ## Order of arrival

    in_order = tx.keeps_rule(
      "a new patch, report, sign-off, cleaning or correction takes the next number",
      rules.arrivals_take_the_next_number(before, after),
    )
    proved require in_order

    // ## Sign-offs

    by_head = tx.keeps_rule(
      "only a head signs off, and in their own name",
      rules.sign_offs_are_by_a_head(before, after, tx.user_id, tx.role),
    )
    proved require by_head

    harmless = tx.keeps_rule(
      "nothing that's ruled out is signed off",
      rules.sign_offs_are_harmless(before, after),
    )
    proved require harmless

    up_to_date = tx.keeps_rule(
      "nothing is signed off past a report that arrived after the screen was opened",
      rules.sign_offs_are_up_to_date(before, after),
    )
    proved require up_to_date

    shortest = tx.keeps_rule(
      "only the finding is signed off",
      rules.sign_offs_are_the_finding(before, after),
    )
    proved require shortest

    true_tally = tx.keeps_rule(
      "a sign-off has the tally that the ratings give",
      rules.sign_offs_have_the_true_tally(before, after),
    )
    proved require true_tally

    kept_sign_offs = tx.keeps_rule(
      "a sign-off never changes, except that a head may revoke it",
      rules.sign_offs_are_only_revoked(before, after, tx.user_id, tx.role),
    )
    proved require kept_sign_offs

    // ## Photographs

    own_photos = tx.keeps_rule(
      "only whoever added a photograph can remove it",
      rules.photos_are_own(before, after, tx.user_id),
    )
    proved require own_photos

    kept_photos = tx.keeps_rule(
      "no photograph is removed from a patch while a report on it stands",
      rules.photos_of_harm_are_kept(before, after),
    )
    proved require kept_photos

    // ## Cleanings

    own_cleanings = tx.keeps_rule(
      "a cleaning is started in one's own name, by the server's clock",
      rules.cleanings_are_own(before, after, tx.user_id, tx.now),
    )
    proved require own_cleanings

    approved_cleanings = tx.keeps_rule(
      "a cleaning only starts under the area's approved treatment",
      rules.cleanings_start_approved(before, after),
    )
    proved require approved_cleanings

    free_places = tx.keeps_rule(
      "no cleaning starts where another is running",
      rules.cleanings_take_free_places(before, after),
    )
    proved require free_places

    kept_cleanings = tx.keeps_rule(
      "a cleaning never changes, except that it's finished once",
      rules.cleanings_are_only_finished(before, after, tx.user_id, tx.now),
    )
    proved require kept_cleanings

    // ## Corrections

    own_corrections = tx.keeps_rule(
      "only whoever finished a cleaning, or a head, corrects it, in their own name and by the server's clock",
      rules.corrections_are_own(before, after, tx.user_id, tx.role, tx.now),
    )
    proved require own_corrections

    kept_corrections =
      tx.keeps_rule("a correction never changes", rules.corrections_are_kept(before, after))
    proved require kept_corrections

    kept_minutes = tx.keeps_rule(
      "no cleaning is corrected while a report on it stands",
      rules.harmed_cleanings_keep_their_minutes(before, after),
    )
    proved require kept_minutes

    // ## Checks

    true_checks = tx.keeps_rule(
      "a conservator checks a finished cleaning in their own name, for good, and for no later report",
      rules.checks_are_genuine_and_kept(before, after, tx.user_id, tx.role),
    )
    proved require true_checks
  }

  // A release tests these on all the rows that it's given, and doesn't start if one is false.
  // That's when `before` is empty. It's proved that every change from then on keeps them true.
  fn invariants(before: State, after: State, edit checks: saved_state.Checks) {
    numbered = before.patches.size() > 0 or invariants.all_are_numbered(after)
    checks.guard_rule(
      "patches, reports, sign-offs, cleanings and corrections are numbered 1, 2, 3",
      numbered,
    )

    proved require if invariants.is_numbered(before) and checks.have_passed() and numbered {
      invariants.is_numbered(after)
    }

    linked = before.patches.size() > 0 or invariants.all_are_linked(after)
    checks.guard_rule("each rating and report is of a cleaning or a patch on record", linked)

    proved require if invariants.is_linked(before) and checks.have_passed() and linked {
      invariants.is_linked(after)
    }
  }
}
