import test_tabs { css }
import server/scenarios { anonymous, wait }
import ./lab { area_named, invited, lab_with_treatment, open_lab }
import ./main { play }

test "an area's name is used once in each painting, however it's typed" with scenarios {
  play(() => {
    rosa = invited("Rosa")
    id = rosa.send(Server.areas.add(area_named("Blue mantle")))
    _ = rosa.send(Server.areas.add(area_named("Blue mantle", "Nativity")))
    expect rosa.send(Server.areas.add(area_named(" blue  mantle", "ANNUNCIATION"))) fails e
      and e.message == "That painting already has an area with this name."
    expect anonymous().send(Server.areas.one(id)) fails e and e.kind is :signed_out
  })
}

test "a restorer adds areas, and they're listed by name" with scenarios, test_tabs {
  play(() => {
    tab = invited("Rosa").open_tab("/")
    expect tab.is_visible("No areas yet")
    for name in ["Sky", "Mantle"] {
      tab.click("Add an area")
      if name == "Sky" { tab.type("Painting", "Annunciation") }  // The second form suggests it.
      tab.type("Name of the area", name)
      tab.type("Main pigment", "azurite")
      tab.click("Save area")
    }

    expect tab.texts(css(".area-card h3")) == ["Mantle", "Sky"]
  })
}

test "an area that has patches keeps its name, but its notes can change" with scenarios, test_tabs {
  play(() => {
    lab = open_lab()
    _ = lab.patch(5)
    mantle = area_named("Mantle")
    for renamed in [area_named("Robe"), area_named("Mantle", "Nativity")] {
      expect lab.head.send(Server.areas.update(lab.mantle, calls.Edit.of(mantle, renamed))) fails e
        and e.message.contains("has to keep its name")
    }

    seen = calls.Seen.of(NamedArea { id: lab.mantle, details: mantle })
    expect lab.head.send(Server.areas.remove(seen)) fails e and e.message.contains("has patches")

    tab = lab.rosa.open_tab("/areas/{lab.mantle}")
    tab.click("Change this area")
    expect not tab.is_visible("Remove area")
    tab.click("Edit area")
    tab.type("Technique and condition", "A secco")
    tab.click("Save area")
    expect tab.is_visible("Azurite · A secco")
  })
}

test "an untested area can be renamed and removed" with scenarios, test_tabs {
  play(() => {
    lab = open_lab()
    tab = lab.rosa.open_tab("/areas/{lab.sky}")
    tab.click("Change this area")
    tab.click("Edit area")
    tab.type("Name of the area", "mantle")
    tab.click("Save area")
    expect tab.is_visible("That painting already has an area with this name.")
    tab.type("Name of the area", "Clouds")
    tab.click("Save area")
    expect tab.texts(css("h1")) == ["Clouds"]

    tab.click("Change this area")
    tab.click("Remove area")
    tab.click("Remove")
    expect tab.texts(css(".area-card h3")) == ["Mantle"]
  })
}

test "an edit is refused at first if a colleague's came in between, and then keeps both"
    with scenarios, test_tabs {
  play(() => {
    lab = lab_with_treatment()
    tab = lab.rosa.open_tab("/areas/{lab.sky}")
    tab.click("Change this area")
    tab.click("Edit area")
    tab.type("Technique and condition", "A secco")
    in_smalt = AreaDetails { ..area_named("Sky"), pigment: :smalt }
    _ = lab.anna.send(Server.areas.update(lab.sky, calls.Edit.of(area_named("Sky"), in_smalt)))
    wait(2s)
    tab.click("Save area")
    expect lab.rosa.send(Server.areas.one(lab.sky)).details == in_smalt
    expect tab.has_text(css("dialog"), "This changed while you were editing.")
    expect tab.value("Main pigment") == "smalt"
      and tab.value("Technique and condition") == "A secco"

    wait(1s)
    tab.click("Save area")
    expect tab.is_visible("Smalt · A secco")
  })
}
