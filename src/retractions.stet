// How a screen is told that something was taken back.
import ./account
import ./records { Retraction }
import ./state { State }

pub data ShownRetraction { by: Text, at: Moment, reason: Text }

pub fn shown(db: State, saved: Retraction?) -> ShownRetraction? {
  Retraction { by, at, reason } = try saved
  ShownRetraction { by: account.name_of(db, by), at, reason }
}
