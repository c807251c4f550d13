// What holds of every dialog.
import test_tabs { BrowserTab, css }
import server/scenarios { becomes_true, wait }
import ./corrections { correct }
import ./inspections { open_cleaning }
import ./main { play }
import ./treatments { lab_with_treatment }
import ./ratings
import ./reports

// This leaves the tab with no signal, on its first screen as that was left.
pub fn go_back_with_no_signal(tab: BrowserTab, link: Str = "Mantle") {
  tab.click(link)
  wait(1s)
  tab.set_network(:offline)
  tab.back()
  wait(1s)
}

test "a report that's typed after Back with no signal outlasts a colleague's rating"
    with scenarios, test_tabs {
  play(() => {
    lab = lab_with_treatment()
    tab = lab.anna.open_tab("/areas/{lab.mantle}/patches/2")
    go_back_with_no_signal(tab)
    tab.click("Report harm")
    tab.type("What do you see?", "salts")
    tab.type("Details", "Along the fold")
    lab.carla.send(Server.ratings.rate(lab.mantle, 2, :unchanged))
    tab.set_network(:ok)
    expect becomes_true(20s, () => tab.has_text(css(".ratings"), "Unchanged"))
    expect tab.count(css("dialog")) == 1
    expect tab.value("What do you see?") == "salts" and tab.value("Details") == "Along the fold"

    wait(1s)
    tab.click("Send report")
    expect lab.rosa.send(Server.reports.of_patch(lab.mantle, 2))
        .map(it => (it.harm, it.description))
      == [(:salts, "Along the fold")]
  })
}

test "a correction that's typed after Back with no signal outlasts a colleague's"
    with scenarios, test_tabs {
  play(() => {
    lab = lab_with_treatment()
    lab.clean(45)
    tab = open_cleaning(lab, lab.rosa)
    go_back_with_no_signal(tab)
    tab.click("Correct the minutes")
    tab.type("Minutes it stayed on", "10")
    tab.type("Your reason", "Saved late")
    correct(lab, lab.head, 12)
    is_saved_with_no_signal = each(false, true)
    if is_saved_with_no_signal { tab.click("Save correction") }
    tab.set_network(:ok)
    wait(20s)
    expect tab.count(css("dialog")) == 1
    if not is_saved_with_no_signal { tab.click("Save correction") }

    expect tab.has_text(css("dialog"), "Not saved: the minutes have been corrected")
    expect tab.value("Minutes it stayed on") == "10" and tab.value("Your reason") == "Saved late"
    expect tab.texts(css("dialog .figures strong")) == ["12 min"]
    wait(1s)
    tab.click("Save correction")
    expect tab.texts(css("aside .figures strong")) == ["45 min", "12 min", "10 min"]
  })
}
