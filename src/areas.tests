import test_tabs { css }
import server/scenarios { anonymous }
import ./account { joined }
import ./main { play }

pub fn area_named(name: records.Name, painting: records.Name = "Annunciation") -> AreaDetails {
  AreaDetails { painting, name, pigment: :azurite, notes: "" }
}

test "an area's name is used once in each painting, however it's typed" with scenarios {
  play(() => {
    rosa = joined("Rosa")
    _ = rosa.send(Server.areas.add(area_named("Mantle")))
    _ = rosa.send(Server.areas.add(area_named("Mantle", "Nativity")))
    expect rosa.send(Server.areas.add(area_named(" mantle", "ANNUNCIATION"))) fails e
      and e.message == "That painting already has an area with this name."
    expect anonymous().send(Server.areas.list()) fails e and e.kind is :signed_out
  })
}

test "a restorer adds areas, and they're listed by name" with scenarios, test_tabs {
  play(() => {
    tab = joined("Rosa").open_tab("/")
    expect tab.is_visible("No areas yet")
    for name in ["Sky", "Mantle"] {
      tab.click("Add an area")
      tab.type("Painting", "Annunciation")
      tab.type("Name of the area", name)
      tab.type("Main pigment", "azurite")
      tab.click("Save area")
    }

    expect tab.texts(css(".area-card h3")) == ["Mantle", "Sky"]
  })
}
