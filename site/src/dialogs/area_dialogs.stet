// The dialogs that add an area, correct one and remove one.
import calls { Seen }
import editing { Draft }
import router
import ../../../share/pigments { Pigment }
import ../../../src/areas { NamedArea }
import ../../../src/patches
import ../../../src/records { AreaDetails, Name }
import ../field { Field }
import ./shells { FormButtons, FormDialog, RemoveDialog }

pub view NewAreaDialog(painting: Name?, on.close) {
  var draft = Draft<AreaDetails>.blank()
    .preset((edit new) => if painting is some(name) { new.painting.set(name) })

  <FormDialog heading="New area" on.close={on.close()}>
    <form
      edits={edit @draft}
      key={1}
      on.submit={
        _ = await Server.areas.add(form)
        await on.close()
      }
    >
      <AreaFields area={edit @draft}/>
      <FormButtons label="Save area" on.cancel={on.close()}/>
    </form>
  </FormDialog>
}

pub view EditAreaDialog(opened: NamedArea, on.close) {
  live latest = Server.areas.one(opened.id)
  live area_patches = Server.patches.in_area(opened.id)
  live area = @latest else opened
  live has_patches = @area_patches?.is_empty() == false
  var draft = Draft.of(@area.details)

  <FormDialog heading="Edit area" on.close={on.close()}>
    <form
      edits={edit @draft}
      key={opened.id}
      on.submit={
        await Server.areas.update(opened.id, form)
        await on.close()
      }
    >
      <AreaFields area={edit @draft} is_name_fixed={@has_patches}/>
      <FormButtons label="Save area" on.cancel={on.close()}/>
    </form>
  </FormDialog>
}

pub view RemoveAreaDialog(seen: Seen<NamedArea>, on.close) {
  <RemoveDialog
    name={seen.value.details.name}
    on.confirm={
      await Server.areas.remove(seen)
      router.replace("/")
    }
    on.close={on.close()}
  />
}

view AreaFields(edit area: Draft<AreaDetails>, is_name_fixed: Bool = false) {
  <Field label="Painting" value={edit @area.painting} required readonly={is_name_fixed}/>
  <Field label="Name of the area" value={edit @area.name} required readonly={is_name_fixed}/>
  if is_name_fixed {
    <p class="muted">"This area has patches, so it keeps its name."</p>
  }
  <label>
    "Main pigment"
    <select value={edit @area.pigment} required>
      <option value="">"Choose one"</option>
      for pigment in Pigment.all {
        <option value={pigment}>{pigment.label}</option>
      }
    </select>
  </label>
  <label>
    "Technique and condition"
    <textarea
      value={edit @area.notes}
      placeholder="How it was painted, and what's on it"
    ></textarea>
  </label>
}
