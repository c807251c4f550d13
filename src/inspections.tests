import test_tabs { css }
import server/scenarios
import ./lab { lab_with_treatment }
import ./main { play }
import ./tabs { check_button, doubts, open_cleaning }

test "a conservator reports harm on a cleaning, and the area's screen shows what follows"
    with scenarios, test_tabs {
  play(() => {
    lab = lab_with_treatment()
    for minutes in [8, 10, 14, 25] { lab.clean(minutes) }
    tab = lab.anna.open_tab("/areas/{lab.mantle}")
    tab.click("Cleaning 3")
    tab.click("Report harm")
    expect tab.is_visible("Report harm on cleaning 3, Left hem")
    expect tab.has_text(css("dialog"), "This rules out Agar on this area for 14 min or longer.")
    tab.type("What do you see?", "pigment_loss")
    tab.click("Send report")
    expect doubts(tab) == ["Harm reported"]
    expect tab.texts(css(".harm .reports :is(h3, a)"))
      == ["Pigment lifted at 14 min", "cleaning 3, Left hem"]

    tab.click("Mantle")
    expect tab.has_text(css(".summary"), "Harm rules out 14 min or longer.")
    expect tab.texts(css(".verdict")) == ["Not clean enough", "Gentlest that works", "Ruled out"]
    expect tab.texts(css(".cleanings :is(a, .doubt)"))
      == ["Cleaning 4", "Needs checking", "Cleaning 3", "Harm reported", "Cleaning 2", "Cleaning 1"]

    tab.click("Cleaning 4")
    expect tab.texts(css(".recall a")) == ["cleaning 3, Left hem"]
      and tab.is_visible("No harm has been reported.")
  })
}

test "nothing is offered to a restorer, or on a cleaning that's running or wasn't applied"
    with scenarios, test_tabs {
  play(() => {
    lab = lab_with_treatment()
    for minutes in [10, 0] { lab.clean(minutes) }
    _ = lab.start("Collar")
    lab.report(lab.anna, 2)
    number = each(1, 2, 3)
    tab = open_cleaning(lab, if number == 1 { lab.rosa } else { lab.anna }, number)
    expect not tab.is_visible("Report harm") and not tab.is_visible(check_button())
    expect tab.is_visible(["Needs checking", "Not applied", "Take it off now"][number - 1])
  })
}
