// The lab's cleaning methods, and the dialogs that add and correct one.
import calls
import editing { Draft }
import icons { Icon }
import widgets/dialog
import ../../src/methods { ListedMethod, NamedMethod }
import ../../src/records { MethodDetails }
import ./layout { Field, FormButtons, FormDialog, Shell }

view MethodsScreen() at "/methods" in Shell {
  live listed = await Server.methods.list()
  var is_adding = false

  <title>"Methods · Tassello"</title>
  <header>
    <hgroup>
      <h1>"Cleaning methods"</h1>
      <p>"Each is one recipe. Another strength or another carrier is another method."</p>
    </hgroup>
    <button class="primary" on.click={@is_adding = true}>
      <Icon name={icons.plus}/>
      "Add a method"
    </button>
  </header>
  if @listed.is_empty() {
    <div class="empty">
      <Icon name={icons.flask_conical}/>
      <h2>"No methods yet"</h2>
      <p>"Add the poultices, gels and solvents that you mean to try."</p>
    </div>
  }
  <div class="cards">
    for item in @listed key item.method.id { <MethodCard listed={item}/> }
  </div>
  if @is_adding { <NewMethodDialog on.close={@is_adding = false}/> }
}

view MethodCard(listed: ListedMethod) {
  live name = listed.method.details.name
  live decision = calls.deciding_on(listed.method)
  var is_editing = false

  fn remove() {
    if await dialog.confirm("Remove {@name}?", accept: "Remove", is_destructive: true) {
      await Server.methods.remove(@decision.seen)
    }
  }

  <article class="card method-card">
    <h2>{@name}</h2>
    <p class="typed">{listed.method.details.recipe}</p>
    <footer class="row">
      <small class="muted">"Added by {listed.added_by}"</small>
      if listed.patch_count > 0 {
        <span class="badge end">
          <Icon name={icons.lock}/>
          "Tried on {listed.patch_count.with_noun("patch", "patches")}"
        </span>
      } else {
        <button class="ghost small end" aria-label="Edit {@name}" on.click={@is_editing = true}>
          "Edit"
        </button>
        <button class="ghost small" aria-label="Remove {@name}" on.click={await remove()}>
          "Remove"
        </button>
      }
    </footer>
    if @is_editing {
      <EditMethodDialog method={listed.method} on.close={@is_editing = false}/>
    }
  </article>
}

view NewMethodDialog(on.close) {
  var draft = Draft<MethodDetails>.blank()

  <FormDialog heading="New method" on.close={on.close()}>
    <form
      edits={edit @draft}
      key={1}
      on.submit={
        _ = await Server.methods.add(form)
        await on.close()
      }
    >
      <MethodFields method={edit @draft}/>
      <FormButtons label="Save method" on.cancel={on.close()}/>
    </form>
  </FormDialog>
}

view EditMethodDialog(method: NamedMethod, on.close) {
  var draft = Draft.of(method.details)

  <FormDialog heading="Edit method" on.close={on.close()}>
    <form
      edits={edit @draft}
      key={method.id}
      on.submit={
        await Server.methods.update(method.id, form)
        await on.close()
      }
    >
      <MethodFields method={edit @draft}/>
      <FormButtons label="Save method" on.cancel={on.close()}/>
    </form>
  </FormDialog>
}

view MethodFields(edit method: Draft<MethodDetails>) {
  <Field label="Name of the method" value={edit @method.name} required autocomplete="off"/>
  <label>
    "Recipe"
    <textarea value={edit @method.recipe} placeholder="Strength, carrier and rinsing"></textarea>
  </label>
}
