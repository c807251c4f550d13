// A patch's photographs, and a viewer for looking at them closely.
import icons { Icon }
import locale
import uploads
import extra/zoomable { Zoomable }
import ../../src/patches { ShownPatch }
import ../../src/photos { ShownPhoto }
import ./dialogs
import ./dialogs/shells { Modal, RemoveDialog }
import ./photo_files { PhotoFetcher }

view Picture(patch: ShownPatch, photo: ShownPhoto) {
  if photo_files.file_of(photo) is some(file) {
    <img file={file} alt="Patch {patch.number}: {photo.name}"/>
  } else {
    <span class="awaited">"Loading…"</span>
  }
}

// This isn't part of the view, so that an upload goes on when the person moves to the next patch.
action attach(file: File, area_id: Text, number: Int) {
  overlap if running

  _ = await uploads.send(
    file,
    () => await Server.photos.add(area_id, number, file),
    group: "{area_id}/{number}",
  )
}

pub view PhotoCard(patch: ShownPatch, taken: List<ShownPhoto>) {
  fn attach_all(files: [File]) {
    for file in files { attach(file, patch.area_id, patch.number) }
  }

  <PhotoFetcher key={patch.number} patch={patch} taken={taken}/>
  <uploads.DropZone class="card stack photos" on.files={attach_all(value)}>
    <div class="row">
      <h2>"Photographs"</h2>
      <uploads.FileButton
        class="end"
        accept="image/*"
        aria-label="Add photographs"
        on.files={attach_all(value)}
      >
        <Icon name={icons.camera}/>
        "Add"
      </uploads.FileButton>
    </div>
    if patch.standing_reports > 0 {
      <p class="alert">
        "While a report of harm stands on this patch, nobody can remove its photographs, including any that you add now."
      </p>
    }
    if taken.is_empty() {
      <p class="muted">"None yet. Add the patch before and after, or in raking light."</p>
    } else {
      <div class="thumbnails">
        for photo in taken {
          <button
            class="plain"
            aria-label="Open {photo.name}"
            on.click={dialogs.open(:photographs(patch, photo.id))}
          >
            <Picture patch={patch} photo={photo}/>
          </button>
        }
      </div>
    }
    <uploads.UploadList group="{patch.area_id}/{patch.number}"/>
  </uploads.DropZone>
}

pub view Viewer(patch: ShownPatch, first_id: Text, on.close) {
  live listed = Server.photos.of_patch(patch.area_id, patch.number)
  live taken = @listed else []
  var shown_id = first_id
  var removing: ShownPhoto? = none

  task put_first {
    restart on @shown_id

    photo_files.put_first(@shown_id)
    on_exit(() => photo_files.put_first(none))
    await until false
  }

  fn remove(photo: ShownPhoto) {
    await Server.photos.remove(patch.area_id, patch.number, photo.id)
    await on.close()
  }

  <Modal class="viewer" label="Photographs of patch {patch.number}" on.close={on.close()}>
    if @taken.find_where(it => it.id == @shown_id) is some(index) {
      photo = @taken[index]
      <Zoomable
        label="Photographs"
        index={index}
        count={@taken.size}
        on.swipe={if @taken.get(value) is some(next) { @shown_id = next.id }}
      >
        <Picture patch={patch} photo={photo}/>
      </Zoomable>
      <div class="row">
        <small class="muted">
          "{index + 1} of {@taken.size} · {photo.name} · {photo.added_by}, {locale.moment_date(photo.at)}"
        </small>
        <div class="row end">
          if photo.may_remove {
            <button class="ghost" on.click={@removing = photo}>"Remove photograph"</button>
          }
          <button on.click={on.close()}>"Close"</button>
        </div>
      </div>
    } else {
      <div class="row">
        <span>"This photograph has been removed."</span>
        <button class="end" on.click={on.close()}>"Close"</button>
      </div>
    }
  </Modal>
  if @removing is some(photo) {
    <RemoveDialog name={photo.name} on.confirm={await remove(photo)} on.close={@removing = none}/>
  }
}
