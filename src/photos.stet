// Photographs of a patch. Anyone in the lab may add one.
import calls
import server/backend { After, Request, Tx, User }
import server/backend_uploads { SavedFile }
import server/http
import ./access
import ./account
import ./patches
import ./records { Photo, PhotoKey }
import ./reports
import ./state { database, State }

pub type PhotoUpload = calls.Upload<20_000_000>

pub data ShownPhoto { key id: Text, name: Text, added_by: Text, at: Moment, may_remove: Bool }

// Gives the oldest first.
export query of_patch(user: User, db: State, area_id: Text, number: Int) -> List<ShownPhoto> {
  are_kept = reports.any_stands_on_patch(db, area_id, number)
  db.photos.all().under((area_id, number)).map(row => {
    photo = row.value()
    ShownPhoto {
      id: row.key().2,
      name: photo.file.name,
      added_by: account.name_of(db, photo.added_by),
      at: photo.at,
      may_remove: access.reader(user).may_remove_photo(photo) and not are_kept,
    }
  })
}

export mutation add(
  _user: User,
  area_id: Text,
  number: Int,
  upload: PhotoUpload,
) -> After<NewPhoto, ()> {
  // A report of harm mustn't wait behind a large file on a slow connection.
  run in background

  After(NewPhoto { area_id, number, upload })
}

data NewPhoto { area_id: Text, number: Int, upload: PhotoUpload }

NewPhoto is backend_uploads.Change {
  fn save(self, _user: User, edit db: State, edit tx: Tx, file: SavedFile) {
    _ = patches.find(db, (@area_id, @number))
    if not file.is_picture() { fail calls.invalid("Choose a JPEG, PNG or WebP picture.") }
    db.photos.insert((@area_id, @number, tx.new_id()), Photo {
      file,
      added_by: tx.user_id,
      at: tx.now,
    })
  }
}

export mutation remove(edit db: State, edit tx: Tx, area_id: Text, number: Int, id: Text) {
  // It's refused for no other reason, so withdrawing the last report frees it.
  spec named = (area_id, number, id)
  claim if old db.photos.row(named) is some(was) {
    succeeds
      == (was.added_by == old tx.user_id
        and not reports.any_stands_on_patch(old db, area_id, number))
  }

  claim if succeeds { db.photos.row(named) is none }

  key: PhotoKey = (area_id, number, id)
  photo = db.photos.get(key) else return
  if not access.writer(tx).may_remove_photo(photo) {
    fail calls.forbidden("Only whoever added a photograph can remove it.")
  }

  if reports.any_stands_on_patch(db, area_id, number) {
    fail calls.invalid(
      "A report of harm stands on this patch, so its photographs can't be removed."
    )
  }

  db.photos.remove(key)
}

pub fn send(
  caller: http.SignedIn<Text>,
  edit out: http.Stream,
  request: Request,
  area_id: Str,
  number: Int,
  id: Str,
) {
  folder = database.upload_folder()
  backend_uploads.send(request, caller, database.state(), folder, edit out, (db, _) => {
    db.photos.get((area_id, number, id))?.file else fail calls.not_found()
  })
}
