import test_tabs { css }
import server/scenarios
import ./lab { open_lab }
import ./main { play }

test "the evidence has each inspector's rating of each patch, and every report"
    with scenarios, test_tabs {
  play(() => {
    lab = open_lab()
    lab.rate(lab.patch(20), [:fully_clean, :clean_enough])
    lab.rate(lab.patch(5), [:partly_clean])
    lab.rate(lab.patch(5, method: lab.resin), [:unchanged, :unchanged, :unchanged])
    lab.report(lab.anna, 2)
    lab.report(lab.bruno, 1)
    lab.report(lab.carla, 3)
    lab.withdraw(lab.anna, 1)

    tab = lab.rosa.open_tab("/areas/{lab.mantle}")
    tab.click("See the evidence for Agar")
    expect tab.texts(css(".rating-grid th")) == ["Patch", "Minutes", "Harm", "Anna", "Bruno"]
    expect tab.texts(css(".rating-grid tbody td")) == [
      "Patch 2", "5", "None", "Partly clean", "Not rated",
      "Patch 1", "20", "1 report", "Fully clean", "Clean enough",
    ]
    expect tab.texts(css(".reports h3")) == ["Blanching at 20 min", "Blanching at 5 min"]
    expect tab.texts(css(".withdrawn h3")) == ["Blanching at 5 min"]

    tab.visit("/areas/{lab.sky}/methods/{lab.agar}")
    expect tab.is_visible("That method hasn't been tried on that area.")
  })
}
