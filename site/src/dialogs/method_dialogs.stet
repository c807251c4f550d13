// The dialogs that add a method, correct one and remove one.
import calls { Seen }
import editing { Draft }
import ../../../src/methods { NamedMethod }
import ../../../src/records { MethodDetails }
import ../field { Field }
import ./shells { FormButtons, FormDialog, RemoveDialog }

pub view NewMethodDialog(on.close) {
  var draft = Draft<MethodDetails>.blank()

  <FormDialog heading="New method" on.close={on.close()}>
    <form
      edits={edit @draft}
      key={1}
      on.submit={
        _ = await Server.methods.add(form)
        await on.close()
      }
    >
      <MethodFields method={edit @draft}/>
      <FormButtons label="Save method" on.cancel={on.close()}/>
    </form>
  </FormDialog>
}

pub view EditMethodDialog(opened: NamedMethod, on.close) {
  live listed = Server.methods.list()
  live method = @listed?.first_where(it => it.method.id == opened.id)?.method else opened
  var draft = Draft.of(@method.details)

  <FormDialog heading="Edit method" on.close={on.close()}>
    <form
      edits={edit @draft}
      key={opened.id}
      on.submit={
        await Server.methods.update(opened.id, form)
        await on.close()
      }
    >
      <MethodFields method={edit @draft}/>
      <FormButtons label="Save method" on.cancel={on.close()}/>
    </form>
  </FormDialog>
}

pub view RemoveMethodDialog(seen: Seen<NamedMethod>, on.close) {
  <RemoveDialog
    name={seen.value.details.name}
    on.confirm={await Server.methods.remove(seen)}
    on.close={on.close()}
  />
}

view MethodFields(edit method: Draft<MethodDetails>) {
  <Field label="Name of the method" value={edit @method.name} required autocomplete="off"/>
  <label>
    "Recipe"
    <textarea value={edit @method.recipe} placeholder="Strength, carrier and rinsing"></textarea>
  </label>
}
