import test_tabs { css }
import server/scenarios { becomes_true }
import ./lab { open_lab }
import ./main { play }

test "a restorer can read ratings, but can't give one" with scenarios, test_tabs {
  play(() => {
    lab = open_lab()
    number = lab.patch(5)
    lab.anna.send(Server.ratings.rate(lab.mantle, number, :partly_clean))
    expect lab.rosa.send(Server.ratings.rate(lab.mantle, number, :fully_clean)) fails e
      and e.message == "Only a conservator can inspect a patch."

    tab = lab.rosa.open_tab("/areas/{lab.mantle}/patches/{number}")
    expect tab.texts(css(".ratings .badge")) == ["Partly clean"]
    expect tab.count(css(".scale")) == 0
  })
}

test "a patch that doesn't exist can't be rated" with scenarios {
  play(() => {
    lab = open_lab()
    expect lab.anna.send(Server.ratings.rate(lab.mantle, 1, :fully_clean)) fails e
      and e.message == "There's no such patch."
  })
}

test "a conservator rates a patch unswayed, changes their mind and takes it back"
    with scenarios, test_tabs {
  play(() => {
    lab = open_lab()
    number = lab.patch(5)
    lab.bruno.send(Server.ratings.rate(lab.mantle, number, :unchanged))
    tab = lab.anna.open_tab("/areas/{lab.mantle}/patches/{number}")
    expect tab.is_visible("Show 1 colleague's rating") and not tab.is_visible("Bruno")

    tab.click("Partly clean")
    tab.click("Clean enough")
    expect tab.attribute("Clean enough", "aria-pressed") == "true"
    expect tab.texts(css(".ratings div span")) == ["Anna", "Bruno"]
    expect tab.texts(css(".ratings .badge")) == ["Clean enough", "Unchanged"]

    tab.click("Take back my rating")
    left = lab.bruno.send(Server.ratings.of_patch(lab.mantle, number))
    expect left.mine == :unchanged and left.all.size == 1
  })
}

test "the table of patches follows the ratings as they come" with scenarios, test_tabs {
  play(() => {
    lab = open_lab()
    (first, _) = (lab.patch(5), lab.patch(10))
    tab = lab.rosa.open_tab("/areas/{lab.mantle}")
    lab.anna.send(Server.ratings.rate(lab.mantle, first, :fully_clean))
    lab.bruno.send(Server.ratings.rate(lab.mantle, first, :partly_clean))
    lab.carla.send(Server.ratings.rate(lab.mantle, first, :clean_enough))
    expect becomes_true(2s, () => tab.texts(css(".patches .tally")) == ["Not rated", "2 of 3"])
    tab.click("Patch 1")
    expect tab.texts(css(".facts dd")) == ["Agar", "5 min", "Feb 26, 2027", "Rosa"]
  })
}
