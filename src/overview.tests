import test_tabs { css }
import server/scenarios { becomes_true }
import ./areas
import ./lab { area_named, lab_with_finding, open_lab }
import ./main { play }
import ./patches

test "the first screen follows an area from its finding to its halt" with scenarios, test_tabs {
  play(() => {
    lab = lab_with_finding()
    _ = lab.patch(5, area: lab.sky)
    for name in ["Wings", "Halo"] {
      _ = lab.rosa.send(Server.areas.add(area_named(name, "Pietà")))
    }

    tab = lab.rosa.open_tab("/")
    expect tab.texts(css(".totals dt"))
      == ["Not tested", "Being tested", "Ready to sign", "Approved", "Halted"]
    expect tab.texts(css(".totals dd")) == ["2", "1", "1", "0", "0"]
    expect tab.texts(css(".area-card h3")) == ["Mantle", "Sky", "Halo", "Wings"]
    expect tab.texts(css(".area-card .badge"))
      == ["Ready to sign", "Being tested", "Not tested", "Not tested"]
    expect tab.texts(css(".trial-line > :is(span, strong)"))
      == ["Agar", "10 min", "Agar", "No finding yet"]

    lab.sign()
    expect becomes_true(2s, () => tab.texts(css(".totals dd")) == ["2", "1", "0", "1", "0"])
    expect tab.texts(css(".treatment span")) == ["Approved", "Agar, for 10 min"]

    lab.report(lab.anna, 2)
    expect becomes_true(2s, () => tab.texts(css(".totals dd")) == ["2", "1", "0", "0", "1"])
    expect tab.texts(css(".standing")) == ["Halted: do not use"]
    expect tab.is_visible("Harm from 10 min")
      and tab.count(css(".chips :is(.harmed, .ruled_out)")) == 2

    lab.withdraw(lab.anna, 1)
    expect becomes_true(2s, () => tab.texts(css(".totals dd")) == ["2", "1", "1", "0", "0"])
  })
}

test "the first screen cautions against a treatment whose evidence has gone"
    with scenarios, test_tabs {
  play(() => {
    lab = open_lab()
    lab.rate(lab.patch(10), [:clean_enough])
    lab.sign()
    lab.head.send(Server.patches.strike_out(lab.mantle, 1, "It was on the sky"))
    tab = lab.rosa.open_tab("/")
    expect tab.texts(css(".standing")) == ["Approved"]
    expect tab.texts(css(".caution")) == ["The ratings have changed, and no longer support this."]
  })
}

test "a painting is listed once, however its name was typed" with scenarios {
  play(() => {
    lab = lab_with_finding()
    _ = lab.rosa.send(Server.areas.add(area_named("Wings", " annunciation")))
    listed = lab.rosa.send(Server.overview.paintings())
    expect listed.size == 1 and listed[0].name == "Annunciation" and listed[0].areas.size == 3
  })
}
