// What holds of every dialog.
import calls { Seen }
import test_tabs { BrowserTab, css }
import server/scenarios { becomes_true, wait }
import ./areas
import ./lab { Lab, area_named, invited, lab_with_treatment, picture }
import ./main { play }
import ./methods
import ./patches
import ./photos
import ./ratings
import ./reports
import ./sign_offs
import ./tabs { expect_alarm_readable, go_back_with_no_signal, open_cleaning, sign_in_by_form }

test "a report that's typed after Back with no signal outlasts a colleague's rating"
    with scenarios, test_tabs {
  play(() => {
    lab = lab_with_treatment()
    tab = lab.anna.open_tab("/areas/{lab.mantle}/patches/2")
    go_back_with_no_signal(tab)
    tab.click("Report harm")
    tab.type("What do you see?", "salts")
    tab.type("Details", "Along the fold")
    lab.carla.send(Server.ratings.rate(lab.mantle, 2, :unchanged))
    tab.set_network(:ok)
    expect becomes_true(20s, () => tab.has_text(css(".ratings"), "Unchanged"))
    expect tab.count(css("dialog")) == 1
    expect tab.value("What do you see?") == "salts" and tab.value("Details") == "Along the fold"

    wait(1s)
    tab.click("Send report")
    expect lab.rosa.send(Server.reports.of_patch(lab.mantle, 2))
        .map(it => (it.harm, it.description))
      == [(:salts, "Along the fold")]
  })
}

test "a correction that's typed after Back with no signal outlasts a colleague's"
    with scenarios, test_tabs {
  play(() => {
    lab = lab_with_treatment()
    lab.clean(45)
    tab = open_cleaning(lab, lab.rosa)
    go_back_with_no_signal(tab)
    tab.click("Correct the minutes")
    tab.type("Minutes it stayed on", "10")
    tab.type("Your reason", "Saved late")
    lab.correct(lab.head, 12)
    is_saved_with_no_signal = each(false, true)
    if is_saved_with_no_signal { tab.click("Save correction") }
    tab.set_network(:ok)
    wait(20s)
    expect tab.count(css("dialog")) == 1
    if not is_saved_with_no_signal { tab.click("Save correction") }

    expect tab.has_text(css("dialog"), "Not saved: the minutes have been corrected")
    expect tab.value("Minutes it stayed on") == "10" and tab.value("Your reason") == "Saved late"
    expect tab.texts(css("dialog .figures strong")) == ["12 min"]
    wait(1s)
    tab.click("Save correction")
    expect tab.texts(css("aside .figures strong")) == ["45 min", "12 min", "10 min"]
  })
}

test "a patch can be filled in with no signal, and is saved once that returns"
    with scenarios, test_tabs {
  play(() => {
    lab = lab_with_treatment()
    tab = lab.rosa.open_tab("/areas/{lab.mantle}")
    go_back_with_no_signal(tab, "Treatments")
    open_and_type(tab, :new_patch)
    tab.type("Method", lab.agar)
    lab.report(lab.anna, 3)
    tab.set_network(:ok)
    expect becomes_true(20s, () => tab.has_text(css("dialog"), "here for 20 min or longer."))
    wait(1s)
    tab.click("Save patch")
    expect lab.rosa.send(Server.patches.one(lab.mantle, 4)).minutes == 7
  })
}

test "an area that has changed on the screen isn't removed at the first asking"
    with scenarios, test_tabs {
  play(() => {
    lab = lab_with_treatment()
    tab = lab.rosa.open_tab("/areas/{lab.sky}")
    is_asking_already = each(false, true)
    if is_asking_already { open_and_type(tab, :remove_area) }
    _ = lab.anna.send(
      Server.areas.update(lab.sky, calls.Edit.of(area_named("Sky"), area_named("Sea")))
    )
    wait(2s)
    if not is_asking_already { open_and_type(tab, :remove_area) }
    tab.click("Remove")
    expect tab.texts(css("h1")) == ["Sea"] and tab.has_text(css("#notices"), "changed")

    wait(1s)
    open_and_type(tab, :remove_area)
    tab.click("Remove")
    expect tab.texts(css(".area-card h3")) == ["Mantle"]
  })
}

// ## Every dialog

// `field` is one to type in, if it has any.
table Kind        | button: Str                    | field: Str {
  new_area        | "Add an area"                  | "Name of the area"
  edit_area       | "Edit area"                    | "Technique and condition"
  remove_area     | "Remove area"                  | ""
  new_patch       | "Record a patch"               | "Minutes"
  start           | "Start a cleaning"             | "Place"
  finish          | "Finish cleaning 2 of Mantle"  | "Minutes it stayed on"
  revoke          | "Revoke"                       | "Your reason"
  report_patch    | "Report harm"                  | "Details"
  strike_out      | "Strike out"                   | "Your reason"
  photographs     | "Open after.png"               | ""
  remove_photo    | "Remove photograph"            | ""
  report_cleaning | "Report harm"                  | "Details"
  withdraw        | "Withdraw Blanching at 20 min" | "Your reason"
  correct         | "Correct the minutes"          | "Your reason"
  new_method      | "Add a method"                 | "Recipe"
  edit_method     | "Edit Resin"                   | "Recipe"
  remove_method   | "Remove Resin"                 | ""
  invite          | "Invite someone"               | "Their name"
}

// The head has something to open each dialog on. Cleaning 1 needs checking, and 2 is running.
fn busy_lab() -> Lab {
  lab = lab_with_treatment()
  lab.clean(25, "Collar")
  _ = lab.start("Left hem")
  lab.report(lab.head, 3)
  lab.head.send(Server.photos.add(lab.mantle, 1, picture()))
  lab
}

fn address_of(lab: Lab, kind: Kind) -> Text {
  match kind {
    :new_area => "/"
    :edit_area | :remove_area => "/areas/{lab.sky}"
    :new_patch | :start | :finish | :revoke => "/areas/{lab.mantle}"
    :report_patch | :strike_out | :photographs | :remove_photo => "/areas/{lab.mantle}/patches/1"
    :report_cleaning | :withdraw | :correct => "/areas/{lab.mantle}/cleanings/1"
    :new_method | :edit_method | :remove_method => "/methods"
    :invite => "/people"
  }
}

fn open_and_type(tab: BrowserTab, kind: Kind) {
  if kind is :edit_area | :remove_area { tab.click("Change this area") }
  if kind is :remove_photo { tab.click("Open after.png") }
  tab.click(kind.button)
  if kind.field != "" { tab.type(kind.field, "7") }
}

// Changes the dialog's screen, and where it can, takes away the dialog's button or its record.
fn change_behind(lab: Lab, kind: Kind) {
  other_head = invited("Dario", :head)
  match kind {
    :new_area | :new_patch | :start => lab.report(lab.anna, 2)
    :edit_area | :remove_area =>
      lab.rosa.send(Server.areas.remove(Seen.of(lab.rosa.send(Server.areas.one(lab.sky)))))
    :finish => lab.finish(2, 9)
    :revoke => other_head.send(Server.sign_offs.revoke(lab.mantle, 1, "The wall is damp"))
    :report_patch | :strike_out => other_head.send(Server.patches.strike_out(lab.mantle, 1, "Torn"))
    :photographs | :remove_photo => {
      id = copy lab.head.send(Server.photos.of_patch(lab.mantle, 1))[0].id
      lab.head.send(Server.photos.remove(lab.mantle, 1, id))
    }
    :report_cleaning | :correct => lab.correct(lab.rosa, 0)
    :withdraw => lab.check(lab.anna, 1, [1])
    :new_method | :edit_method | :remove_method => {
      resin = copy lab.rosa.send(Server.methods.list())[1].method
      lab.rosa.send(Server.methods.remove(Seen.of(resin)))
    }
    :invite => {}
  }
}

test "every dialog stays, with what was typed, whatever its screen catches up with"
    with scenarios, test_tabs {
  set_time_limit(5m)
  play(() => {
    (lab, kind) = (busy_lab(), each(Kind.all))
    tab = lab.head.open_tab(address_of(lab, kind))
    if each(false, true) { go_back_with_no_signal(tab, "Treatments") }
    open_and_type(tab, kind)
    open_before = tab.count(css("dialog"))
    change_behind(lab, kind)
    tab.set_network(:ok)
    wait(10s)
    expect tab.count(css("dialog")) == open_before > 0
    if kind.field != "" { expect tab.value(kind.field) == "7" }
  })
}

test "every dialog is as it was after signing in again" with scenarios, test_tabs {
  set_time_limit(5m)
  play(() => {
    (lab, kind) = (busy_lab(), each(Kind.all.filter(it => it.field != "")))
    dario = invited("Dario", :head)
    lab.report(dario, 3)
    lab.withdraw(lab.head, 1)
    tab = dario.open_tab(address_of(lab, kind))
    open_and_type(tab, kind)
    before = tab.texts(css("dialog"))
    lab.end_session("Dario")
    expect becomes_true(1m, () => tab.is_visible("Your session has ended."))
    sign_in_by_form(tab, "Dario", "a-password")
    wait(2s)
    expect tab.texts(css("dialog")) == before and tab.value(kind.field) == "7"
  })
}

test "no dialog hides the warning to take a cleaning off, on the smallest phone"
    with scenarios, test_tabs {
  set_time_limit(5m)
  play(() => {
    (lab, kind) = (busy_lab(), each(Kind.all))
    address = address_of(lab, kind)
    tab = lab.head.open_tab(address)
    tab.resize(320, 568)

    // A dialog that's opened while a link is held up stays, so any can be over the first screen.
    if address != "/" and address != "/areas/{lab.mantle}" {
      tab.set_network(:offline)
      tab.click("Areas")
    }

    open_and_type(tab, kind)
    lab.report(lab.anna, 2)
    tab.set_network(:ok)
    expect becomes_true(20s, () => tab.count(css(".alarm")) > 0)
    for distance in [-2_000.0, 2_000.0] {
      tab.scroll_by(css("dialog:last-of-type"), 0.0, distance)
      expect_alarm_readable(tab, 568)
    }
  })
}

test "there's one red bar, which is in any open dialog and has just its screen's cleanings"
    with scenarios, test_tabs {
  play(() => {
    lab = lab_with_treatment()
    _ = lab.start("Left hem")
    wait(1m)
    _ = lab.start("Collar")
    tab = lab.rosa.open_tab("/")
    tab.click("Mantle")
    tab.click("Record a patch")
    lab.report(lab.anna, 2)
    wait(2s)
    both = "Take it off now: Left hem (Mantle), Collar (Mantle)"
    expect tab.texts(css(".alarm")) == [both] and tab.texts(css("dialog .alarm")) == [both]
    tab.click("Cancel")
    expect tab.texts(css(".alarm")) == [both]

    tab.click("Cleaning 2")
    tab.click("Finish cleaning 2 of Mantle")
    expect tab.texts(css("dialog .alarm")) == ["Take it off now: Collar (Mantle)"]
    for target in ["Cancel", "Methods", "Add a method"] { tab.click(target) }
    expect tab.count(css("dialog")) == 1 and tab.count(css(".alarm")) == 0
  })
}

test "a dialog goes when its screen is left, and doesn't come back with it"
    with scenarios, test_tabs {
  play(() => {
    lab = lab_with_treatment()
    tab = lab.anna.open_tab("/areas/{lab.mantle}")
    tab.click("Patch 2")

    // After a save, Back waits for the other screen.
    if each(false, true) { tab.click("Fully clean") }
    wait(1s)
    open_and_type(tab, :report_patch)
    tab.back()
    expect tab.count(css("dialog")) == 0
    tab.forward()
    expect tab.count(css("dialog")) == 0 and tab.has_text(css("body"), "You had typed: “7”")
  })
}

test "a dialog that's opened while a link is held up stays when the next screen comes"
    with scenarios, test_tabs {
  play(() => {
    lab = lab_with_treatment()
    tab = lab.anna.open_tab("/areas/{lab.mantle}/patches/2")
    tab.set_network(:offline)
    tab.click("Mantle")
    open_and_type(tab, :report_patch)
    tab.set_network(:ok)
    expect becomes_true(20s, () => tab.texts(css("h1")) == ["Mantle"])
    expect tab.value("Details") == "7"
  })
}
