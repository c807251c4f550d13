// The dialog that adds an area.
import editing { Draft }
import ../../share/pigments { Pigment }
import ../../src/areas
import ../../src/records { AreaDetails }
import ./layout { Field, FormButtons, FormDialog }

pub view NewAreaDialog(on.close) {
  var draft = Draft<AreaDetails>.blank()

  <FormDialog heading="New area" on.close={on.close()}>
    <form
      edits={edit @draft}
      key={1}
      on.submit={
        _ = await Server.areas.add(form)
        await on.close()
      }
    >
      <AreaFields area={edit @draft}/>
      <FormButtons label="Save area" on.cancel={on.close()}/>
    </form>
  </FormDialog>
}

view AreaFields(edit area: Draft<AreaDetails>) {
  <Field label="Painting" value={edit @area.painting} required/>
  <Field label="Name of the area" value={edit @area.name} required/>
  <label>
    "Main pigment"
    <select value={edit @area.pigment} required>
      <option value="">"Choose one"</option>
      for pigment in Pigment.all {
        <option value={pigment}>{pigment.label}</option>
      }
    </select>
  </label>
  <label>
    "Technique and condition"
    <textarea
      value={edit @area.notes}
      placeholder="How it was painted, and what's on it"
    ></textarea>
  </label>
}
