import test_tabs { css }
import server/scenarios { wait }
import ./lab { area_named, lab_with_recall, open_lab }
import ./main { play }
import ./ratings

test "a conservator works through the patches that they haven't rated" with scenarios, test_tabs {
  play(() => {
    lab = open_lab()
    for minutes in [5, 10, 15, 20, 25] { _ = lab.patch(minutes) }
    _ = lab.patch(3, area: lab.sky, method: lab.resin)
    lab.rate(2, [:unchanged])
    lab.bruno.send(Server.ratings.rate(lab.mantle, 1, :unchanged))
    lab.rosa.send(Server.patches.strike_out(lab.mantle, 4, "Spoiled"))

    tab = lab.anna.open_tab("/inspect")
    expect tab.texts(css("nav .badge")) == ["4"]
    expect tab.texts(css(".stop h2")) == ["Mantle", "Sky"]
    expect tab.texts(css(".stop div > span")) == [
      "Patch 1: Agar, for 5 min",
      "Patch 3: Agar, for 15 min",
      "Patch 5: Agar, for 25 min",
      "Patch 1: Resin, for 3 min",
    ]

    tab.click("Inspect patch 3 of Mantle")
    for number in [5, 1] {
      tab.click("Clean enough")
      tab.click("On to patch {number}")
    }

    tab.click("Partly clean")
    tab.click("Back to my round")
    expect tab.texts(css(".stop h2")) == ["Sky"] and tab.texts(css("nav .badge")) == ["1"]
  })
}

test "nothing waits for a restorer" with scenarios, test_tabs {
  play(() => {
    lab = open_lab()
    _ = lab.patch(5)
    tab = lab.rosa.open_tab("/inspect")
    expect tab.is_visible("Nothing is waiting for you")
    expect tab.count(css("nav a[href='/inspect']")) == 0
  })
}

test "cleanings that need checking lead every conservator's round, and their area counts them"
    with scenarios, test_tabs {
  play(() => {
    lab = lab_with_recall()

    // The angel would come first, by its name.
    _ = lab.patch(5, area: lab.rosa.send(Server.areas.add(area_named("Angel"))))
    rounds = [lab.anna.open_tab("/inspect"), lab.bruno.open_tab("/inspect")]
    (first, second) = ("Cleaning 1: Left hem Needs checking", "Cleaning 2: Collar Needs checking")
    patch = "Patch 1: Agar, for 5 min"
    for tab in rounds {
      expect tab.texts(css(".stop div > span")) == [first, second, patch]
      expect tab.texts(css("nav .badge")) == ["3"]
    }

    cards = lab.rosa.open_tab("/")
    expect cards.texts(css(".area-card :is(h3, .to-check)"))
      == ["Angel", "Mantle", "2 cleanings need checking", "Sky"]
    expect lab.rosa.send(Server.queue.recalled()).is_empty()

    for target in ["Check cleaning 1 of Mantle", "Checked, no harm", "Back to my round"] {
      rounds[1].click(target)
    }

    wait(2s)
    for tab in rounds {
      expect tab.texts(css(".stop div > span")) == [second, patch]
      expect tab.texts(css("nav .badge")) == ["2"]
    }

    expect cards.texts(css(".to-check, .standing"))
      == ["1 cleaning needs checking", "Halted: do not use"]
  })
}
