// Who may do what. Everyone who has an account belongs to the lab, and may read all of its work, so
// these are all about changing it. The queries ask too, so the page offers only what's allowed.
import calls
import server/backend { Tx, User }
import ./records { Finish, Patch, Photo, Report }
import ./roles { Role }

pub type Caller { pub readonly id: Text, rank: Int }

pub fn reader(user: User) -> Caller { Caller { id: user.id, rank: user.role } }

// A mutation goes by its `tx`, since that's what `State.rules` and their proofs go by.
pub fn writer(tx: Tx) -> Caller { Caller { id: tx.user_id, rank: tx.role } }

pub fn Caller.may_inspect(self) -> Bool { @rank >= Role.conservator.rank() }
pub fn Caller.is_head(self) -> Bool { @rank >= Role.head.rank() }

pub fn Caller.check_may_inspect(self, what: Str = "a patch") {
  if not @may_inspect() {
    fail calls.forbidden("Only a conservator can inspect {what}.")
  }
}

// Rank makes no difference. The head conservator may not, and an author who was demoted still may.
pub fn Caller.may_withdraw(self, report: Report) -> Bool { report.author_id == @id }

pub fn Caller.check_is_head(self) {
  if not @is_head() { fail calls.forbidden("Only a head conservator can do that.") }
}

// Once a patch has been rated, striking it out could change the finding, so that's for the head.
pub fn Caller.may_strike_out(self, patch: Patch, is_rated: Bool) -> Bool {
  @is_head() or (patch.recorded_by == @id and not is_rated)
}

pub fn Caller.may_correct(self, finish: Finish) -> Bool { @is_head() or finish.by == @id }

// A photograph may be the evidence for a report, so nobody else can take it away.
pub fn Caller.may_remove_photo(self, photo: Photo) -> Bool { photo.added_by == @id }
