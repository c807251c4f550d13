import test_tabs { css }
import server/scenarios { becomes_true }
import ./lab { Lab, open_lab }
import ./main { play }

fn finding(lab: Lab, area: Str, method: Str) -> Int? {
  lab.rosa.send(Server.trials.in_area(area)).first_where(it => it.method_id == method)?.finding
}

test "the ladder gives each duration its verdict, from the shortest up" with scenarios, test_tabs {
  play(() => {
    lab = open_lab()
    lab.rate(lab.patch(30), [:fully_clean, :fully_clean, :fully_clean])
    lab.rate(lab.patch(5), [:clean_enough, :unchanged])
    lab.rate(lab.patch(10), [:clean_enough, :partly_clean, :fully_clean])
    lab.rate(lab.patch(15), [:clean_enough])
    lab.report(lab.carla, lab.patch(20))
    _ = lab.patch(2)

    tab = lab.rosa.open_tab("/areas/{lab.mantle}")
    expect tab.texts(css(".rung strong"))
      == ["2 min", "5 min", "10 min", "15 min", "20 min", "30 min"]
    expect tab.texts(css(".rung .verdict")) == [
      "Awaits inspection", "Not clean enough", "Gentlest that works", "Longer than needed",
      "Harm reported", "Ruled out",
    ]
    expect tab.texts(css(".rung .votes"))
      == ["No ratings", "1 of 2", "2 of 3", "1 of 1", "No ratings", "3 of 3"]
    expect tab.count(css(".finding .dots i")) == 3 and tab.count(css(".finding .dots .yes")) == 2
    expect tab.count(css(".swatch.unrated")) == 2

    // The finding's dirt is the mean of 15, 50 and 0.
    expect tab.attribute(css(".rung.finding .swatch > span"), "style") == "opacity: 21%;"
    expect tab.texts(css(".finding a")) == ["patch 3"]
    expect tab.texts(css(".trial .summary")) == [
      "10 min is the shortest that most inspectors call clean enough. Harm rules out 20 min or longer.",
    ]

    lab.report(lab.bruno, 2)
    expect becomes_true(2s, () => tab.count(css(".rung.finding")) == 0)
    expect tab.texts(css(".trial .summary"))
      == ["No safe duration has been found clean enough. Harm rules out 5 min or longer."]
  })
}

test "harm and ratings only count for their own area and method" with scenarios {
  play(() => {
    lab = open_lab()
    lab.rate(lab.patch(10), [:clean_enough])
    lab.rate(lab.patch(15, method: lab.resin), [:clean_enough])
    lab.rate(lab.patch(20, area: lab.sky), [:clean_enough], area: lab.sky)
    lab.report(lab.anna, lab.patch(5))
    expect finding(lab, lab.mantle, lab.agar) is none
    expect finding(lab, lab.mantle, lab.resin) == 15
    expect finding(lab, lab.sky, lab.agar) == 20
  })
}

test "a duration stays ruled out until every report on it has been withdrawn" with scenarios {
  play(() => {
    lab = open_lab()
    lab.rate(lab.patch(10), [:clean_enough])
    lab.report(lab.anna, 1)
    lab.report(lab.bruno, 1)
    lab.withdraw(lab.anna, 1)
    expect finding(lab, lab.mantle, lab.agar) is none
    lab.withdraw(lab.bruno, 2)
    expect finding(lab, lab.mantle, lab.agar) == 10
  })
}

test "patches of one duration share a step, where each inspector counts once" with scenarios {
  play(() => {
    lab = open_lab()
    lab.rate(lab.patch(10), [:fully_clean, :clean_enough])
    lab.rate(lab.patch(10), [:fully_clean, :partly_clean])
    tally = Tally { clean_enough: 1, inspectors: 2 }

    // The dirt that's left is the mean of 0, 15, 0 and 50.
    expect lab.rosa.send(Server.trials.in_area(lab.mantle))[0].steps
      == [Step { minutes: 10, patches: [1, 2], tally, verdict: :not_clean, dirt_left: 16 }]
  })
}

test "a restorer is warned of a duration that's ruled out" with scenarios, test_tabs {
  play(() => {
    lab = open_lab()
    lab.report(lab.anna, lab.patch(10))
    tab = lab.rosa.open_tab("/areas/{lab.mantle}")
    tab.click("Record a patch")
    tab.type("Method", "Resin")
    expect tab.count(css("dialog .alert")) == 0
    tab.type("Method", "Agar")
    expect tab.texts(css("dialog .alert"))
      == ["Harm rules out this method here for 10 min or longer."]
  })
}
