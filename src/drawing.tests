// The server draws each visit's first screen, but in a test it only does so under `--browser`. So
// these are left out of a plain run, and test/drawing.sh runs them. A panic fails any of them.
import test_tabs { browser_only }
import server/scenarios { TestClient, anonymous }
import ./lab { Lab, lab_with_finding, picture, signed_in }
import ./main { play }
import ./patches
import ./photos

const no_cleaning = "There&#39;s no such cleaning."

// Each screen's address and heading. test/drawing.sh looks here for every `at` in site/src, as it's
// written there.
fn screens(
  area_id: Str,
  method_id: Str,
  number: Int,
  cleaning: Str = no_cleaning,
) -> List<(Text, Text)> {
  [
    ("/", "Painted areas"),
    ("/areas/{area_id}", "Mantle"),
    ("/areas/{area_id}/methods/{method_id}", "Agar"),
    ("/areas/{area_id}/patches/{number}", "Patch {number}"),
    ("/areas/{area_id}/cleanings/{number}", cleaning),
    ("/inspect", "To inspect"),
    ("/treatments", "Treatments"),
    ("/methods", "Cleaning methods"),
    ("/people", "People"),
    ("/account", "Your account"),
    ("/forgot-password", "Forgot your password?"),
    ("/reset", "Choose a password"),
    ("/nowhere", "There&#39;s nothing at this address."),
  ]
}

// Gives none if the page was sent undrawn.
fn heading(client: TestClient, address: Str) -> Text? {
  document = client.get(address).bytes().utf8_lossy()
  inside = try (try document.cut_text("<h1").1).cut('>').1
  Text(inside.cut_text("</h1>").0)
}

// A visitor is mostly shown the sign-in form.
fn expect_all_drawn(lab: Lab, cleaning: Str = "Cleaning 2") {
  for (address, title) in screens(lab.mantle, lab.agar, 2, cleaning) {
    expect (address, heading(lab.head, address)) == (address, title)
    expect heading(anonymous(), address) is not none

    // Stet leaves the refusal of a `Staff` query to the browser.
    for other in [copy lab.anna, copy lab.rosa] {
      expect heading(other, address) == if address == "/people" { none } else { some(title) }
    }
  }
}

test "the server draws every screen for everyone, at each stage of a treatment"
    with scenarios, test_tabs {
  browser_only()
  set_time_limit(3m)
  play(() => {
    lab = lab_with_finding()
    expect_all_drawn(lab, no_cleaning)
    lab.sign(instructions: "Rinse twice")
    _ = (lab.start("Left hem"), lab.start("Collar"))
    lab.rosa.send(Server.photos.add(lab.mantle, 2, picture()))
    expect_all_drawn(lab)
    lab.report(lab.anna, 2)
    lab.finish(2, 25)
    lab.correct(lab.rosa, 20, cleaning: 2)
    expect_all_drawn(lab)
    lab.check(lab.anna, 2, [1])
    lab.report_cleaning(lab.anna, 2)
    lab.withdraw(lab.anna, 1)
    expect_all_drawn(lab)
    lab.sign()
    lab.revoke(2)
    lab.head.send(Server.patches.strike_out(lab.mantle, 2, "Spoiled"))
    expect_all_drawn(lab)
  })
}

test "the server draws every screen of an empty lab" with scenarios, test_tabs {
  browser_only()
  play(() => {
    head = signed_in("head")
    for (address, _) in screens("gone", "gone", 1) { expect heading(head, address) is not none }
  })
}

test "a page whose script never comes doesn't say \"Approved\"" with scenarios, test_tabs {
  browser_only()
  play(() => {
    lab = lab_with_finding()
    lab.sign()
    area: Text = "/areas/{lab.mantle}"
    page = lab.rosa.get(each("/", "/treatments", copy area, "{area}/methods/{lab.agar}"))
    expect page.contains("Not confirmed<")
    expect page.contains("09:00") and not page.contains(" approved\"")

    // The page takes all its results to be newer than its request.
    expect page.header("cache-control").contains("no-store")
  })
}

test "only the head is drawn people's email addresses" with scenarios, test_tabs {
  browser_only()
  play(() => {
    lab = lab_with_finding()
    expect lab.head.get("/people").contains("head@example.com")
    for other in [copy lab.anna, copy lab.rosa, anonymous()] {
      expect not other.get("/people").contains("head@example.com")
    }
  })
}
