import tasks
import test_tabs { BrowserTab, css }
import server/scenarios { kill, move_clock, start, wait }
import ./lab { Lab, method_named, new_patch, open_lab, seen_as }
import ./main { play }
import ./methods { NamedMethod }
import ./records { MethodDetails }
import ./review
import ./trials

test "each area numbers its own patches, even when they come at once" with scenarios {
  play(() => {
    lab = open_lab()
    expect tasks.map_index(4, _ => lab.patch(5)).sorted() == [1, 2, 3, 4]
    expect lab.patch(5, area: lab.sky) == 1
  })
}

test "a patch is recorded once, even if it's sent again after a restart" with scenarios {
  play(() => {
    lab = open_lab()
    same_call = lab.rosa.with_header("idempotency-key", "k1")
    expect same_call.send(
      Server.patches.record(lab.mantle, seen_as("Agar"), new_patch(lab.agar, 5))
    ) == 1
    kill()
    start([])
    expect same_call.send(
      Server.patches.record(lab.mantle, seen_as("Agar"), new_patch(lab.agar, 5))
    ) == 1
    expect lab.rosa.send(Server.patches.in_area(lab.mantle)).size == 1
  })
}

test "a patch can't be dated after today, by the calendar in Italy" with scenarios {
  play(() => {
    lab = open_lab()
    recording =
      Server.patches.record(lab.mantle, seen_as("Agar"), new_patch(lab.agar, 5, "2027-03-02"))
    move_clock(13h + 30m)  // 23:30 in Rome
    expect lab.rosa.send(recording) fails e and e.message == "That day hasn't come yet."
    move_clock(1h)  // It's still March 1 in UTC.
    expect lab.rosa.send(recording) == 1
  })
}

const too_early = "Enter a day in 1900 or later."

test "the server refuses a patch that's dated before 1900" with scenarios {
  play(() => {
    lab = open_lab()
    early = new_patch(lab.agar, 5, each("0026-05-01", "1899-12-31"))
    expect lab.rosa.send(Server.patches.record(lab.mantle, seen_as("Agar"), early)) fails e
      and e.message == too_early
      and e.field == "applied_on"
  })
}

test "a patch can't be dated before 1900, which is said at its field" with scenarios, test_tabs {
  play(() => {
    lab = open_lab()
    tab = lab.rosa.open_tab("/areas/{lab.mantle}")
    tab.click("Record a patch")
    tab.type("Method", lab.agar)
    tab.type("Minutes", "7")

    // Stet's own field catches the first of these, before the server does.
    refusals = [("0026-05-01", "Enter the year in full."), ("1899-12-31", too_early)]
    for (day, refusal) in refusals {
      tab.type("Applied on", day)
      tab.click("Save patch")
      expect lab.rosa.send(Server.patches.in_area(lab.mantle)).is_empty()
      expect tab.texts(css(".field-error")) == [refusal]
      expect tab.attribute("Applied on", "aria-invalid") == "true"
      expect tab.value("Applied on") == day and tab.value("Minutes") == "7"
    }

    tab.type("Applied on", "1900-01-01")
    tab.click("Save patch")
    expect "{lab.rosa.send(Server.patches.one(lab.mantle, 1)).applied_on}" == "1900-01-01"
  })
}

test "a patch needs an area and a method that exist" with scenarios {
  play(() => {
    lab = open_lab()
    expect lab.patch(5, area: "gone") fails e and e.message == "That area has been removed."
    expect lab.patch(5, method: "gone") fails e and e.message == "That method has been removed."
  })
}

test "a method that has been tried can't be changed or removed" with scenarios, test_tabs {
  play(() => {
    lab = open_lab()
    _ = lab.patch(5)
    (agar, refusal) = (method_named("Agar"), "has been tried")
    expect lab.head.send(
      Server.methods.update(lab.agar, calls.Edit.of(agar, method_named("Gel")))
    ) fails e and e.message.contains(refusal)

    seen = calls.Seen.of(NamedMethod { id: lab.agar, details: agar })
    expect lab.head.send(Server.methods.remove(seen)) fails e and e.message.contains(refusal)

    tab = lab.head.open_tab("/methods")
    expect tab.is_visible("Tried on 1 patch")
    expect tab.is_visible("Edit Resin") and not tab.is_visible("Edit Agar")
  })
}

test "a restorer records a patch, after a slip with the minutes" with scenarios, test_tabs {
  play(() => {
    lab = open_lab()
    _ = lab.patch(5)
    tab = lab.rosa.open_tab("/")
    tab.click("Mantle")
    tab.click("Record a patch")
    expect tab.value("Applied on") == "2027-03-01"
    tab.type("Method", "Resin")
    tab.type("Minutes", "0")
    tab.click("Save patch")
    expect tab.is_visible("Enter whole minutes, from 1 to 10,080 (a week).")
    tab.type("Minutes", "12")
    tab.click("Save patch")
    expect tab.texts(css(".patches tbody td")) == [
      "Patch 2", "Resin", "12", "Not rated", "None", "Mar 1, 2027", "Rosa",
      "Patch 1", "Agar", "5", "Not rated", "None", "Feb 26, 2027", "Rosa",
    ]
  })
}

test "a restorer can strike out their own patch, until it has been rated"
    with scenarios, test_tabs {
  play(() => {
    lab = open_lab()
    (slip, rated) = (lab.patch(50), lab.patch(5))
    lab.rate(rated, [:unchanged])
    for (client, number) in [(copy lab.rosa, rated), (copy lab.anna, slip)] {
      expect not client.open_tab("/areas/{lab.mantle}/patches/{number}").is_visible("Strike out")
      expect client.send(Server.patches.strike_out(lab.mantle, number, "Oops")) fails e
        and e.kind is :forbidden
    }

    tab = lab.rosa.open_tab("/areas/{lab.mantle}/patches/{slip}")
    tab.click("Strike out")
    tab.type("Your reason", "It was 5, not 50")
    tab.click("Strike out patch")
    expect tab.texts(css(".retraction")) == ["Struck out by Rosa on Mar 1, 2027: It was 5, not 50"]
    expect lab.rate(slip, [:fully_clean]) fails e and e.message.contains("struck out")
    tab.click("Mantle")
    expect tab.texts(css(".rung strong")) == ["5 min"]
    expect tab.texts(css("tr:has(.struck) a")) == ["Patch 1"]
  })
}

test "striking out a patch drops its ratings, but never its harm" with scenarios {
  play(() => {
    lab = open_lab()
    for minutes in [5, 10, 20] { lab.rate(lab.patch(minutes), [:clean_enough]) }
    lab.head.send(Server.patches.strike_out(lab.mantle, 1, "Spoiled"))
    expect lab.rosa.send(Server.trials.in_area(lab.mantle))[0].finding == 10

    lab.report(lab.bruno, 2)
    lab.head.send(Server.patches.strike_out(lab.mantle, 2, "Spoiled"))
    trial = copy lab.rosa.send(Server.trials.in_area(lab.mantle))[0]
    expect trial.finding is none and trial.steps.map(it => it.verdict) == [:harmed, :ruled_out]

    lab.report(lab.carla, 1)
    expect lab.rosa.send(Server.trials.in_area(lab.mantle))[0].ruled_out_from == 5
  })
}

// ## A method that's changed while a patch is being recorded

const in_water = MethodDetails { name: "Agar", recipe: "3% in water" }
const with_edta = MethodDetails { name: "Agar", recipe: "5% with EDTA" }

fn change(lab: Lab, method_id: Str, was: MethodDetails, now: MethodDetails) {
  _ = lab.anna.send(Server.methods.update(method_id, calls.Edit.of(was, now)))
}

// Rosa has chosen the agar, which is in water, and has yet to save.
fn begin_patch(lab: Lab) -> BrowserTab {
  change(lab, lab.agar, method_named("Agar"), in_water)
  tab = lab.rosa.open_tab("/areas/{lab.mantle}")
  tab.click("Record a patch")
  tab.type("Method", "Agar")
  tab.type("Minutes", "10")
  tab.type("Where it is, and anything unusual", "By the hem")
  tab
}

fn saved_patches(lab: Lab) -> List<(Int, Text, Int, Text)> {
  lab.rosa.send(Server.patches.in_area(lab.mantle))
    .map(it => (it.number, it.method, it.minutes, it.note))
}

test "a patch is refused if its recipe has changed, and can then be saved under the new one"
    with scenarios, test_tabs {
  play(() => {
    lab = open_lab()
    tab = begin_patch(lab)
    at_first = tab.texts(css("dialog .recipe p"))
    change(lab, lab.agar, in_water, with_edta)
    wait(2s)
    tab.click("Save patch")
    expect saved_patches(lab) == []
    expect tab.has_text(css("dialog"), "Not saved: this method has been changed")
    expect at_first == ["3% in water"] and tab.texts(css("dialog .recipe p")) == ["5% with EDTA"]
    expect tab.value("Minutes") == "10"
      and tab.value("Where it is, and anything unusual") == "By the hem"

    wait(1s)
    tab.click("Save patch")
    expect saved_patches(lab) == [(1, "Agar", 10, "By the hem")]
  })
}

type MethodChange = recipe | name | spelling | twice | other_method

test "however a method is changed, a patch is only saved under what its dialog has shown"
    with scenarios, test_tabs {
  set_time_limit(2m)
  play(() => {
    lab = open_lab()
    tab = begin_patch(lab)
    is_cut_off = each(false, true)
    if is_cut_off { tab.set_network(:offline) }
    edits: List<MethodDetails> = match each(MethodChange.all) {
      :recipe => [with_edta]
      :name => [MethodDetails { ..in_water, name: "Gellan" }]
      :spelling => [MethodDetails { ..in_water, name: "agar" }]
      :twice => [with_edta, MethodDetails { name: "Gellan", recipe: "2%" }]
      :other_method => {
        change(lab, lab.resin, method_named("Resin"), method_named("Paste"))
        []
      }
    }

    // Each edit comes just before a press, and so refuses it.
    var current = in_water
    for edited in edits {
      change(lab, lab.agar, current, edited)
      current = edited
      save_patch(tab)
      expect saved_patches(lab) == []
      expect tab.texts(css("dialog .recipe > *")) == [current.name, current.recipe]
      if is_cut_off { tab.set_network(:offline) }
    }

    save_patch(tab)
    expect saved_patches(lab) == [(1, current.name, 10, "By the hem")]
    expect lab.rosa.send(Server.review.dossier(lab.mantle, lab.agar)).recipe == current.recipe
  })
}

fn save_patch(tab: BrowserTab) {
  wait(2s)
  tab.click("Save patch")
  tab.set_network(:ok)
  wait(10s)
}

test "after a refusal, the restorer can choose another method" with scenarios, test_tabs {
  play(() => {
    lab = open_lab()
    tab = begin_patch(lab)
    change(lab, lab.agar, in_water, with_edta)
    save_patch(tab)
    tab.type("Method", "Resin")
    expect tab.texts(css("dialog .recipe > *")) == ["Resin", "No recipe has been written down."]
    save_patch(tab)
    expect saved_patches(lab) == [(1, "Resin", 10, "By the hem")]
  })
}
