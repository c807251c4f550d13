// A patch's photographs, and adding more.
import icons { Icon }
import uploads
import ../../src/patches { ShownPatch }
import ../../src/photos { ShownPhoto }
import ./dialogs/dialogs
import ./photo_files { PhotoFetcher }

pub view Picture(patch: ShownPatch, photo: ShownPhoto) {
  if photo_files.file_of(photo) is some(file) {
    <img file={file} alt="Patch {patch.number}: {photo.name}"/>
  } else {
    <span class="awaited">"Loading…"</span>
  }
}

// This isn't part of the view, so that an upload goes on when the person moves to the next patch.
action attach(file: File, area_id: Text, number: Int) {
  overlap if running

  _ = await uploads.send(
    file,
    () => await Server.photos.add(area_id, number, file),
    group: "{area_id}/{number}",
  )
}

pub view PhotoCard(patch: ShownPatch, taken: List<ShownPhoto>) {
  fn attach_all(files: [File]) {
    for file in files { attach(file, patch.area_id, patch.number) }
  }

  <PhotoFetcher key={patch.number} patch={patch} taken={taken}/>
  <uploads.DropZone class="card stack photos" on.files={attach_all(value)}>
    <div class="row">
      <h2>"Photographs"</h2>
      <uploads.FileButton
        class="end"
        accept="image/*"
        aria-label="Add photographs"
        on.files={attach_all(value)}
      >
        <Icon name={icons.camera}/>
        "Add"
      </uploads.FileButton>
    </div>
    if patch.standing_reports > 0 {
      <p class="alert">
        "While a report of harm stands on this patch, nobody can remove its photographs, including any that you add now."
      </p>
    }
    if taken.is_empty() {
      <p class="muted">"None yet. Add the patch before and after, or in raking light."</p>
    } else {
      <div class="thumbnails">
        for photo in taken {
          <button
            class="plain"
            aria-label="Open {photo.name}"
            on.click={dialogs.open(:photographs(patch, photo.id))}
          >
            <Picture patch={patch} photo={photo}/>
          </button>
        }
      </div>
    }
    <uploads.UploadList group="{patch.area_id}/{patch.number}"/>
  </uploads.DropZone>
}
