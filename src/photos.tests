import test_server { every_time }
import test_tabs { BrowserTab, css }
import server/scenarios { anonymous, becomes_true, wait }
import ./lab { Lab, lab_with_treatment, open_lab, picture }
import ./main { play }

test "the lab can see a photograph, but only whoever added it can remove it" with scenarios {
  play(() => {
    lab = open_lab()
    (number, other) = (lab.patch(5), lab.patch(10))
    lab.anna.send(Server.photos.add(lab.mantle, number, picture()))
    expect lab.head.send(Server.photos.of_patch(lab.mantle, other)).is_empty()

    photo = copy lab.head.send(Server.photos.of_patch(lab.mantle, number))[0]
    path: Text = "/photos/{lab.mantle}/{number}/{photo.id}"
    expect lab.rosa.get(path).bytes() == picture().bytes
    expect anonymous().get(path).status() == 401
    expect not photo.may_remove
    expect lab.head.send(Server.photos.remove(lab.mantle, number, photo.id)) fails e
      and e.message == "Only whoever added a photograph can remove it."
  })
}

test "a file that only says it's a picture is refused" with scenarios {
  play(() => {
    lab = open_lab()
    page = calls.Upload { ..picture(), bytes: concat(["<script>alert(1)</script>"]) }
    expect lab.rosa.send(Server.photos.add(lab.mantle, lab.patch(5), page)) fails e
      and e.message == "Choose a JPEG, PNG or WebP picture."
  })
}

test "a restorer adds a photograph, opens it and removes it" with scenarios, test_tabs {
  play(() => {
    lab = open_lab()
    tab = lab.rosa.open_tab("/areas/{lab.mantle}/patches/{lab.patch(5)}")
    tab.add_file("after.png", "image/png", picture().bytes)
    tab.drop_files(css(".photos"), ["after.png"])
    expect becomes_true(5s, () => tab.is_visible("Open after.png"))
    tab.click("Open after.png")
    expect tab.count(css(".thumbnails img, .viewer img")) == 2
    expect tab.is_visible("1 of 1 · after.png · Rosa, Mar 1, 2027")
    tab.click("Remove photograph")
    tab.click("Remove")
    expect tab.count(css(".thumbnails img, .viewer")) == 0
  })
}

test "a photograph that doesn't come is tried again, and holds up no other"
    with scenarios, test_tabs {
  play(() => {
    lab = open_lab()
    first = photograph(lab, lab.patch(5))
    lab.rosa.send(Server.photos.add(lab.mantle, 1, picture()))
    tab = lab.rosa.open_tab("/areas/{lab.mantle}")
    tab.set_network(:lost_request(every_time), only: "GET /photos/{lab.mantle}/1/{first}")
    tab.click("Patch 1")
    wait(10s)
    expect tab.texts(css(".thumbnails button")) == ["Loading…", ""]
    tab.set_network(:ok)
    expect becomes_true(5s, () => tab.count(css(".thumbnails img")) == 2)
  })
}

test "a hidden tab leaves the browser's connections to the others" with scenarios, test_tabs {
  play(() => {
    lab = open_lab()
    _ = photograph(lab, lab.patch(5))
    tab = lab.rosa.open_tab("/areas/{lab.mantle}")
    tab.set_network(:late_reply(5s), only: "GET /photos/")
    tab.click("Patch 1")
    tab.hide()
    wait(10s)
    expect tab.count(css(".thumbnails img")) == 0
    tab.show()
    expect becomes_true(2s, () => tab.count(css(".thumbnails img")) == 1)
  })
}

fn slow_next_photograph(tab: BrowserTab) { tab.set_network(:late_reply(10s), only: "GET /photos/") }

test "the photograph in the viewer goes first, and the viewer stays if it's removed"
    with scenarios, test_tabs {
  play(() => {
    lab = lab_with_treatment()
    for name in ["a.png", "b.png", "c.png"] {
      upload = calls.Upload { ..picture(), client_file_name: name }
      lab.rosa.send(Server.photos.add(lab.mantle, 2, upload))
    }

    tab = lab.anna.open_tab("/areas/{lab.mantle}")
    slow_next_photograph(tab)
    tab.click("Patch 2")
    expect tab.texts(css(".thumbnails button")) == ["Loading…", "Loading…", "Loading…"]
    slow_next_photograph(tab)
    tab.click("Open c.png")
    slow_next_photograph(tab)
    expect becomes_true(12s, () => tab.count(css(".viewer img")) == 1)
    expect tab.texts(css(".thumbnails button")) == ["Loading…", "Loading…", ""]

    third = copy lab.rosa.send(Server.photos.of_patch(lab.mantle, 2))[2]
    lab.rosa.send(Server.photos.remove(lab.mantle, 2, third.id))
    wait(2s)
    expect tab.has_text(css(".viewer"), "This photograph has been removed.")
    tab.click("Close")
    expect becomes_true(25s, () => tab.count(css(".thumbnails img")) == 2)
  })
}

// ## Photographs of harm

const refusal = "A report of harm stands on this patch, so its photographs can't be removed."

// Rosa photographs the patch, and this gives the photograph's id.
fn photograph(lab: Lab, number: Int) -> Text {
  lab.rosa.send(Server.photos.add(lab.mantle, number, picture()))
  copy lab.rosa.send(Server.photos.of_patch(lab.mantle, number))[0].id
}

fn photo_count(lab: Lab, number: Int) -> Int {
  lab.head.send(Server.photos.of_patch(lab.mantle, number)).size
}

test "a patch keeps its photographs until every report on it is withdrawn" with scenarios {
  play(() => {
    lab = open_lab()
    (harmed, other) = (lab.patch(5), lab.patch(10))
    removing = Server.photos.remove(lab.mantle, harmed, photograph(lab, harmed))
    other_photo = photograph(lab, other)
    lab.report(lab.anna, harmed)
    lab.report(lab.bruno, harmed)
    if each(false, true) {
      lab.head.send(Server.patches.strike_out(lab.mantle, harmed, "Spoiled"))
    }

    lab.rosa.send(Server.photos.remove(lab.mantle, other, other_photo))
    expect lab.rosa.send(removing) fails e and e.message == refusal
    lab.withdraw(lab.anna, 1)
    expect lab.rosa.send(removing) fails e and e.message == refusal
    lab.withdraw(lab.bruno, 2)
    expect lab.head.send(removing) fails e and e.kind is :forbidden
    expect photo_count(lab, harmed) == 1 and photo_count(lab, other) == 0
    lab.rosa.send(removing)
    expect photo_count(lab, harmed) == 0
  })
}

const notice = "While a report of harm stands on this patch, nobody can remove its photographs, including any that you add now."

test "the patch's screen says that its photographs will stay, even before it has any"
    with scenarios, test_tabs {
  play(() => {
    lab = open_lab()
    (harmed, other) = (lab.patch(5), lab.patch(10))
    lab.report(lab.anna, harmed)
    expect not lab.rosa.open_tab("/areas/{lab.mantle}/patches/{other}").is_visible(notice)

    tab = lab.rosa.open_tab("/areas/{lab.mantle}/patches/{harmed}")
    expect tab.texts(css(".photos .alert")) == [notice]
    _ = photograph(lab, harmed)
    wait(2s)
    tab.click("Open after.png")
    expect not tab.is_visible("Remove photograph")
    lab.withdraw(lab.anna, 1)
    expect becomes_true(2s, () => tab.is_visible("Remove photograph"))
    expect tab.count(css(".photos .alert")) == 0
  })
}

test "a screen that the report never reached can't remove the photograph"
    with scenarios, test_tabs {
  play(() => {
    lab = open_lab()
    _ = photograph(lab, lab.patch(5))
    tab = lab.rosa.open_tab("/areas/{lab.mantle}/patches/1")
    tab.click("Open after.png")
    tab.set_network(:offline)
    lab.report(lab.anna, 1)
    tab.click("Remove photograph")
    tab.click("Remove")
    tab.set_network(:ok)
    expect becomes_true(20s, () => tab.is_visible(refusal))
    expect photo_count(lab, 1) == 1
  })
}
