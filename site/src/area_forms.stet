// The dialog that adds an area.
import editing { Draft }
import widgets/dialog
import ../../share/pigments { Pigment }
import ../../src/areas
import ../../src/records { AreaDetails }
import ./layout { Field }

pub view NewAreaDialog(on.close) {
  var draft = Draft<AreaDetails>.blank()

  <dialog.Dialog aria-label="New area" on.close={on.close()}>
    <h2>"New area"</h2>
    <form
      edits={edit @draft}
      key={1}
      on.submit={
        _ = await Server.areas.add(form)
        await on.close()
      }
    >
      <AreaFields area={edit @draft}/>
      <footer>
        <button type="button" on.click={on.close()}>"Cancel"</button>
        <button class="primary">"Save area"</button>
      </footer>
    </form>
  </dialog.Dialog>
}

view AreaFields(edit area: Draft<AreaDetails>) {
  <Field label="Painting" value={edit @area.painting} required/>
  <Field label="Name of the area" value={edit @area.name} required/>
  <label>
    "Main pigment"
    <select value={edit @area.pigment} required>
      <option value="">"Choose one"</option>
      for pigment in Pigment.all {
        <option value={pigment}>{pigment.label}</option>
      }
    </select>
  </label>
  <label>
    "Technique and condition"
    <textarea
      value={edit @area.notes}
      placeholder="How it was painted, and what's on it"
    ></textarea>
  </label>
}
