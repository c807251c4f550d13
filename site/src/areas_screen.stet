// The first screen, which has every painted area.
import icons { Icon }
import ../../src/areas { NamedArea }
import ./area_forms { NewAreaDialog }
import ./layout { Shell }

view AreasScreen() at "/" in Shell {
  live listed = await Server.areas.list()
  var is_adding = false

  <title>"Areas · Tassello"</title>
  <header>
    <h1>"Painted areas"</h1>
    <button class="primary" on.click={@is_adding = true}>
      <Icon name={icons.plus}/>
      "Add an area"
    </button>
  </header>
  if @listed.is_empty() {
    <div class="empty"><h2>"No areas yet"</h2></div>
  }
  for area in @listed { <AreaCard listed={area}/> }
  if @is_adding { <NewAreaDialog on.close={@is_adding = false}/> }
}

view AreaCard(listed: NamedArea) {
  <article class="card area-card">
    <h3><a href="/areas/{listed.id}">{listed.details.name}</a></h3>
  </article>
}
