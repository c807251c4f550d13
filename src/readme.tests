// Follows the example in README.md, step by step.
import test_tabs { css, open_tab }
import server/scenarios
import ./main { play }
import ./tabs { sign_in_by_form }

test "the README's example goes from an empty lab to a halt" with scenarios, test_tabs {
  play(() => {
    tab = open_tab("/")
    sign_in_by_form(tab, "head", "a-password")

    for target in ["Methods", "Add a method"] { tab.click(target) }
    tab.type("Name of the method", "Agar")
    tab.click("Save method")

    for target in ["Areas", "Add an area"] { tab.click(target) }
    tab.type("Painting", "Annunciation")
    tab.type("Name of the area", "Mantle")
    tab.type("Main pigment", "Azurite")
    tab.click("Save area")

    for target in ["Mantle", "Record a patch"] { tab.click(target) }
    tab.type("Method", "Agar")
    tab.type("Minutes", "10")
    tab.click("Save patch")

    for target in ["Patch 1", "Clean enough", "Mantle"] { tab.click(target) }
    expect tab.texts(css(".rung :is(strong, .verdict)")) == ["10 min", "Gentlest that works"]

    for target in ["See the evidence for Agar", "Sign off 10 min"] { tab.click(target) }
    expect tab.texts(css(".standing")) == ["Approved"]

    for target in ["Mantle", "Start a cleaning"] { tab.click(target) }
    tab.type("Place", "Left hem")
    tab.click("Start now")

    for target in ["Patch 1", "Report harm"] { tab.click(target) }
    tab.type("What do you see?", "Blanching")
    tab.click("Send report")

    tab.click("Mantle")
    expect tab.texts(css(".standing")) == ["Halted: do not use"]
    expect tab.texts(css(".alarm")) == ["Take it off now: Left hem (Mantle)"]
  })
}
