// The lab's cleaning methods.
import calls
import icons { Icon }
import ../../src/methods { ListedMethod }
import ./dialogs/dialogs
import ./layout { Shell }

view MethodsScreen() at "/methods" in Shell {
  live listed = await Server.methods.list()

  <title>"Methods · Tassello"</title>
  <header>
    <hgroup>
      <h1>"Cleaning methods"</h1>
      <p>"Each is one recipe. Another strength or another carrier is another method."</p>
    </hgroup>
    <button class="primary" on.click={dialogs.open(:new_method)}>
      <Icon name={icons.plus}/>
      "Add a method"
    </button>
  </header>
  if @listed.is_empty() {
    <div class="empty">
      <Icon name={icons.flask_conical}/>
      <h2>"No methods yet"</h2>
      <p>"Add the poultices, gels and solvents that you mean to try."</p>
    </div>
  }
  <div class="cards">
    for item in @listed key item.method.id { <MethodCard listed={item}/> }
  </div>
}

view MethodCard(listed: ListedMethod) {
  live name = listed.method.details.name
  live decision = calls.deciding_on(listed.method)

  <article class="card method-card">
    <h2>{@name}</h2>
    <p class="typed">{listed.method.details.recipe}</p>
    <footer class="row">
      <small class="muted">"Added by {listed.added_by}"</small>
      if listed.patch_count > 0 {
        <span class="badge end">
          <Icon name={icons.lock}/>
          "Tried on {listed.patch_count.with_noun("patch", "patches")}"
        </span>
      } else {
        <button
          class="ghost small end"
          aria-label="Edit {@name}"
          on.click={dialogs.open(:edit_method(listed.method))}
        >
          "Edit"
        </button>
        <button
          class="ghost small"
          aria-label="Remove {@name}"
          on.click={dialogs.open(:remove_method(@decision.seen))}
        >
          "Remove"
        </button>
      }
    </footer>
  </article>
}
