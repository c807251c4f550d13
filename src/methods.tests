import test_tabs { css }
import server/scenarios { wait }
import ./lab { Lab, invited, lab_with_treatment, method_named }
import ./main { play }

test "a method's name is used once, however it's typed" with scenarios {
  play(() => {
    rosa = invited("Rosa")
    _ = rosa.send(Server.methods.add(method_named("Agar")))
    resin = rosa.send(Server.methods.add(method_named("Resin")))
    taken = "There's already a method with this name."
    expect rosa.send(Server.methods.add(method_named("AGAR "))) fails e and e.message == taken

    renaming = Edit.of(method_named("Resin"), method_named("agar"))
    expect rosa.send(Server.methods.update(resin, renaming)) fails e and e.message == taken
  })
}

test "a method isn't removed if it has changed since it was seen" with scenarios {
  play(() => {
    rosa = invited("Rosa")
    id = rosa.send(Server.methods.add(method_named("Agar")))
    _ = rosa.send(Server.methods.update(id, Edit.of(method_named("Agar"), method_named("Gel"))))
    seen = Seen.of(NamedMethod { id, details: method_named("Agar") })
    expect rosa.send(Server.methods.remove(seen)) fails e and e.message.contains("changed")
  })
}

test "a restorer adds methods, corrects one and removes another" with scenarios, test_tabs {
  play(() => {
    tab = invited("Rosa").open_tab("/methods")
    expect tab.is_visible("No methods yet")
    for name in ["Water", "agar", "Resin"] {
      tab.click("Add a method")
      tab.type("Name of the method", name)
      tab.click("Save method")
    }

    tab.click("Edit Water")
    tab.type("Recipe", "Through Japanese tissue")
    tab.click("Save method")
    tab.click("Remove Resin")
    tab.click("Remove")
    expect tab.texts(css(".method-card h2")) == ["agar", "Water"]
    expect tab.is_visible("Through Japanese tissue")
  })
}

test "a name that's pasted, or typed on a phone, doesn't make a second method" with scenarios {
  play(() => {
    rosa = invited("Rosa")
    _ = rosa.send(Server.methods.add(method_named("Gel d'agar 3%")))
    name: records.Name =
      each("Gel d'agar\u{a0}3%", "Gel d'agar 3 %", "Gel d'a\u{ad}gar 3%", "Gel d’agar 3%")
    expect rosa.send(Server.methods.add(method_named(name))) fails e
      and e.message == "There's already a method with this name."
  })
}

fn resin_as_saved(lab: Lab) -> MethodDetails {
  copy lab.rosa.send(Server.methods.list())[1].method.details
}

test "a recipe is refused at first if a colleague has renamed its method, and then keeps both"
    with scenarios, test_tabs {
  play(() => {
    lab = lab_with_treatment()
    tab = lab.rosa.open_tab("/methods")
    tab.click("Edit Resin")
    tab.type("Recipe", "In water")
    renaming = Edit.of(method_named("Resin"), method_named("Paste"))
    _ = lab.anna.send(Server.methods.update(lab.resin, renaming))
    wait(2s)
    tab.click("Save method")
    expect resin_as_saved(lab) == method_named("Paste")
    expect tab.has_text(css("dialog"), "This changed while you were editing.")
    expect tab.value("Name of the method") == "Paste" and tab.value("Recipe") == "In water"

    wait(1s)
    tab.click("Save method")
    expect resin_as_saved(lab) == MethodDetails { name: "Paste", recipe: "In water" }
  })
}
