import test_tabs { BrowserTab, css }
import server/scenarios { becomes_true, move_clock, wait }
import ./lab { Ending, Lab, lab_with_treatment }
import ./main { play }
import ./tabs { stop_telling }

test "a place has one cleaning at a time, however it's typed" with scenarios {
  play(() => {
    lab = lab_with_treatment()
    expect lab.start("Left hem") == 1
    expect lab.start("left  HEM") fails e
      and e.message == "A cleaning is already running at this place."
    expect lab.start("Collar") == 2
    lab.finish(1, 12)
    expect lab.start("Left hem") == 3
    expect lab.cleanings().map(it => it.place) == ["Left hem", "Collar", "Left hem"]
  })
}

const has_ended =
  "Not started: the sign-off that you were shown is no longer this area's approved treatment."

test "once a sign-off has ended, nothing starts under it, but anyone can finish, once"
    with scenarios {
  play(() => {
    lab = lab_with_treatment()
    _ = lab.start("Left hem")
    lab.end_treatment(each(Ending.all))
    expect lab.start("Collar") fails e and e.message == has_ended
    expect lab.start("Collar", sign_off: 3) fails e and e.kind is :not_found

    lab.bruno.send(Server.cleanings.finish(lab.mantle, 1, 4))
    expect lab.finish(1, 5) fails e
      and e.message == "Not saved: Bruno has already finished this cleaning, at 4 min."
    expect lab.cleanings().map(it => (it.started_by, it.finish?.by, it.finish?.minutes))
      == [("Rosa", "Bruno", 4)]
  })
}

// ## On the area's screen

fn about_to_start(lab: Lab, place: Str) -> BrowserTab {
  tab = lab.rosa.open_tab("/areas/{lab.mantle}")
  tab.click("Start a cleaning")
  tab.type("Place", place)
  tab
}

fn offered(tab: BrowserTab) -> List<Text> { tab.texts(css("dialog .treatment :is(h2, .typed)")) }

test "a restorer is shown the treatment, and names a place that's free" with scenarios, test_tabs {
  play(() => {
    lab = lab_with_treatment()
    tab = about_to_start(lab, "Left hem")
    expect offered(tab) == ["Agar, for 10 min", "3% in water", "Rinse twice"]

    // Harm at 20 minutes doesn't end the treatment, and a lost reply doesn't start it twice.
    lab.report(lab.anna, 3)
    tab.set_network(:lost_reply(1), only: "/_calls/cleanings/start")
    tab.click("Start now")
    expect becomes_true(10s, () => tab.is_visible("Cleaning 1 has started."))

    tab.click("Start a cleaning")
    tab.type("Place", "left  HEM")
    tab.click("Start now")
    expect tab.is_visible("A cleaning is already running at this place.")
    expect tab.value("Place") == "left  HEM"
    for unfit in [" ".repeat(2), "x".repeat(101)] {
      tab.type("Place", unfit)
      tab.click("Start now")
      expect tab.is_visible("Enter a name of up to 100 characters.")
    }

    tab.type("Place", "Collar")
    tab.click("Start now")
    expect lab.cleanings().map(it => (it.number, it.place)) == [(1, "Left hem"), (2, "Collar")]
  })
}

test "a start is refused, and keeps its place, if the sign-off that was shown has ended"
    with scenarios, test_tabs {
  set_time_limit(2m)
  play(() => {
    lab = lab_with_treatment()
    tab = about_to_start(lab, "Left hem")
    is_told = each(true, false)
    if not is_told { stop_telling(lab, tab) }

    lab.end_treatment(each(Ending.all))
    wait(2s)
    expect (tab.texts(css("dialog .standing")) == ["Approved"]) == not is_told
    tab.click("Start now")
    expect becomes_true(40s, () => tab.is_visible(has_ended))
    expect tab.value("Place") == "Left hem" and lab.cleanings().is_empty()
  })
}

test "a newer sign-off is only started under once it has been shown" with scenarios, test_tabs {
  play(() => {
    lab = lab_with_treatment()
    tab = about_to_start(lab, "Left hem")
    lab.end_treatment(:revoked_and_signed_again)
    wait(2s)
    expect not offered(tab).has("Rinse once")
    tab.click("Show the new treatment")
    expect offered(tab) == ["Agar, for 10 min", "3% in water", "Rinse once"]
    tab.click("Start now")
    expect lab.cleanings().map(it => it.place) == ["Left hem"]
  })
}

test "starting is only offered while the treatment is confirmed as approved"
    with scenarios, test_tabs {
  play(() => {
    lab = lab_with_treatment()
    tab = about_to_start(lab, "Left hem")
    tab.set_network(:offline)
    wait(1m)
    expect tab.is_disabled("Start now") and tab.count(css("button", text: "Start a cleaning")) == 0
    tab.set_network(:ok)
    expect becomes_true(5s, () => tab.is_enabled("Start now")) and tab.value("Place") == "Left hem"
    tab.click("Cancel")
    lab.report(lab.anna, 2)
    expect becomes_true(5s, () => not tab.is_visible("Start a cleaning"))
  })
}

test "an area's screen lists all its cleanings, with their minutes, people and times"
    with scenarios, test_tabs {
  play(() => {
    lab = lab_with_treatment()
    for place in ["Left hem", "Collar", "Cuff", "Hood"] { _ = lab.start("{place}") }
    move_clock(5h)
    lab.finish(1, 10)
    lab.bruno.send(Server.cleanings.finish(lab.mantle, 2, 11))
    lab.finish(3, 0)
    tab = lab.carla.open_tab("/areas/{lab.mantle}")
    (started, at) = ("Rosa Mar 1, 2027, 09:00", "Mar 1, 2027, 14:00")
    expect tab.texts(css(".cleanings tbody td")).chunks(7).map(cells => cells.join("|")) == [
      "Cleaning 4|Hood|Agar|10 min|Running|{started}|",
      "Cleaning 3|Cuff|Agar|10 min|Not applied|{started}|Rosa {at}",
      "Cleaning 2|Collar|Agar|10 min|11 min Overran|{started}|Bruno {at}",
      "Cleaning 1|Left hem|Agar|10 min|10 min|{started}|Rosa {at}",
    ]
    tab.visit("/areas/{lab.sky}")
    expect not tab.is_visible("Cleanings") and not tab.is_visible("Start a cleaning")
  })
}
