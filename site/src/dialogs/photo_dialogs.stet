// The viewer for looking closely at a patch's photographs, and removing one.
import locale
import extra/zoomable { Zoomable }
import ../../../src/patches { ShownPatch }
import ../../../src/photos { ShownPhoto }
import ../photo_files
import ../photo_views { Picture }
import ./shells { Modal, RemoveDialog }

pub view Viewer(patch: ShownPatch, first_id: Text, on.close) {
  live listed = Server.photos.of_patch(patch.area_id, patch.number)
  live taken = @listed else []
  var shown_id = first_id
  var removing: ShownPhoto? = none

  task put_first {
    restart on @shown_id

    photo_files.put_first(@shown_id)
    on_exit(() => photo_files.put_first(none))
    await until false
  }

  fn remove(photo: ShownPhoto) {
    await Server.photos.remove(patch.area_id, patch.number, photo.id)
    await on.close()
  }

  <Modal class="viewer" label="Photographs of patch {patch.number}" on.close={on.close()}>
    if @taken.find_where(it => it.id == @shown_id) is some(index) {
      photo = @taken[index]
      <Zoomable
        label="Photographs"
        index={index}
        count={@taken.size}
        on.swipe={if @taken.get(value) is some(next) { @shown_id = next.id }}
      >
        <Picture patch={patch} photo={photo}/>
      </Zoomable>
      <div class="row">
        <small class="muted">
          "{index + 1} of {@taken.size} · {photo.name} · {photo.added_by}, {locale.moment_date(photo.at)}"
        </small>
        <div class="row end">
          if photo.may_remove {
            <button class="ghost" on.click={@removing = photo}>"Remove photograph"</button>
          }
          <button on.click={on.close()}>"Close"</button>
        </div>
      </div>
    } else {
      <div class="row">
        <span>"This photograph has been removed."</span>
        <button class="end" on.click={on.close()}>"Close"</button>
      </div>
    }
  </Modal>
  if @removing is some(photo) {
    <RemoveDialog name={photo.name} on.confirm={await remove(photo)} on.close={@removing = none}/>
  }
}
