// A patch's photographs, and a viewer for looking at them closely.
import icons { Icon }
import locale
import uploads
import extra/zoomable { Zoomable }
import widgets/dialog
import ../../src/patches { ShownPatch }
import ../../src/photos { ShownPhoto }

view Picture(patch: ShownPatch, photo: ShownPhoto) {
  <img
    src="/photos/{patch.area_id}/{patch.number}/{photo.id}"
    alt="Patch {patch.number}: {photo.name}"
    loading="lazy"
  />
}

// This isn't part of the view, so that an upload goes on when the person moves to the next patch.
action attach(file: File, area_id: Text, number: Int) {
  overlap if running

  _ = await uploads.send(
    file,
    () => await Server.photos.add(area_id, number, file),
    group: "{area_id}/{number}",
  )
}

pub view PhotoCard(patch: ShownPatch, taken: List<ShownPhoto>) {
  var open_id: Text? = none

  fn attach_all(files: [File]) {
    for file in files { attach(file, patch.area_id, patch.number) }
  }

  <uploads.DropZone class="card stack photos" on.files={attach_all(value)}>
    <div class="row">
      <h2>"Photographs"</h2>
      <uploads.FileButton
        class="end"
        accept="image/*"
        aria-label="Add photographs"
        on.files={attach_all(value)}
      >
        <Icon name={icons.camera}/>
        "Add"
      </uploads.FileButton>
    </div>
    if patch.standing_reports > 0 {
      <p class="alert">
        "While a report of harm stands on this patch, nobody can remove its photographs, including any that you add now."
      </p>
    }
    if taken.is_empty() {
      <p class="muted">"None yet. Add the patch before and after, or in raking light."</p>
    } else {
      <div class="thumbnails">
        for photo in taken {
          <button class="plain" aria-label="Open {photo.name}" on.click={@open_id = photo.id}>
            <Picture patch={patch} photo={photo}/>
          </button>
        }
      </div>
    }
    <uploads.UploadList group="{patch.area_id}/{patch.number}"/>
  </uploads.DropZone>
  if taken.find_where(photo => @open_id == photo.id) is some(index) {
    <Viewer
      patch={patch}
      taken={taken}
      index={index}
      on.show={@open_id = taken.get(value)?.id}
      on.close={@open_id = none}
    />
  }
}

view Viewer(patch: ShownPatch, taken: List<ShownPhoto>, index: Size, on.show: Size, on.close) {
  fn remove(photo: ShownPhoto) {
    if await dialog.confirm("Remove {photo.name}?", accept: "Remove", is_destructive: true) {
      await Server.photos.remove(patch.area_id, patch.number, photo.id)
    }
  }

  photo = taken.get(index) else return

  <dialog.Dialog
    class="viewer"
    aria-label="Photographs of patch {patch.number}"
    on.close={on.close()}
  >
    <Zoomable label="Photographs" index={index} count={taken.size} on.swipe={on.show(value)}>
      <Picture patch={patch} photo={photo}/>
    </Zoomable>
    <div class="row">
      <small class="muted">
        "{index + 1} of {taken.size} · {photo.name} · {photo.added_by}, {locale.moment_date(photo.at)}"
      </small>
      <div class="row end">
        if photo.may_remove {
          <button class="ghost" on.click={await remove(photo)}>"Remove photograph"</button>
        }
        <button on.click={on.close()}>"Close"</button>
      </div>
    </div>
  </dialog.Dialog>
}
