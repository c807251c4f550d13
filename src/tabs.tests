// What the scenes of several files do in a browser's tab, and read from it.
import test_tabs { BrowserTab, css, role }
import server/scenarios { TestClient, wait }
import ./lab { Lab, email_of }

pub fn sign_in_by_form(tab: BrowserTab, name: Str, password: Str) {
  tab.type("Email", email_of(name))
  tab.type("Password", password)
  tab.click("Sign in")
}

pub fn open_cleaning(lab: Lab, person: TestClient, number: Int = 1) -> BrowserTab {
  person.open_tab("/areas/{lab.mantle}/cleanings/{number}")
}

// ## A poor connection

// This leaves the tab with no signal, on its first screen as that was left.
pub fn go_back_with_no_signal(tab: BrowserTab, link: Str = "Mantle") {
  tab.click(link)
  wait(1s)
  tab.set_network(:offline)
  tab.back()
  wait(1s)
}

// For a while the screen hears of no changes, though its own calls get through.
pub fn stop_telling(lab: Lab, tab: BrowserTab) {
  tab.set_network(:late_reply(1m), only: "/_calls/live")
  use_up_waiting_request(lab)
}

// A fault only meets new requests, and a screen always has one that's waiting for changes.
pub fn use_up_waiting_request(lab: Lab) {
  _ = lab.patch(30)
  wait(2s)
}

// ## Reading a screen

// Searches the sheet of treatments.
pub fn areas_found(tab: BrowserTab, words: Str) -> List<Text> {
  tab.type("Search", words)
  wait(2s)
  tab.texts(css(".sheet a"))
}

pub fn doubts(tab: BrowserTab) -> List<Text> { tab.texts(css(".doubt")) }

// A check that has been saved is listed with the same words.
pub fn check_button() -> Text { role(:button, "Checked, no harm") }

pub fn reasons_to_stop(tab: BrowserTab) -> List<Text> { tab.texts(css(".running .reason")) }

// Pointing fails if anything else is at that point. A dialog that's under another doesn't count.
pub fn expect_alarm_readable(tab: BrowserTab, window_height: Int) {
  words = css(".alarm:not(dialog:has(~ dialog) *) > span", showing: "Left hem")
  box = tab.bounding_box(words)
  expect tab.has_text(words, "Take it off now") and not tab.overflows_horizontally(words)
  expect box.y >= 0.0 and box.y + box.height <= F64(window_height)
  for x in [1.0, box.width - 1.0] {
    for y in [1.0, box.height - 1.0] { tab.point_at(words, x, y) }
  }
}
