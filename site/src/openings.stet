// What each screen of evidence had when this tab last opened it.
//
// A screen can start over without anyone opening it. Back shows it as it was left, and starts it
// over when newer evidence comes, which may be much later. Signing in again may reload the page. If
// only the view kept its count, a late report would then pass for one that had been there all
// along.
import json
import router
import ../../src/sign_offs { Basis }

// The tab's storage outlasts a reload, and this is for a browser that allows the page none.
var in_memory = Map<Text, Basis>()

fn key_for(area_id: Str, method_id: Str) -> Text { "opened/{area_id}/{method_id}" }

// A tab that can't store anything can't tell a reload from a first visit, so unless a link led to
// the screen, this takes none of its reports as seen.
pub fn remember(area_id: Str, method_id: Str, edit opened: Basis) {
  key = key_for(area_id, method_id)
  seems_new = router.arrival is not :pushed and resumed(area_id, method_id) is none
  is_stored = Storage.set(:session, key, json.encode(opened))
  if seems_new and not is_stored { opened.reports = 0 }
  @in_memory[key] = opened
}

// Gives none if the screen is being opened afresh, by a link or for the first time in this tab.
pub fn resumed(area_id: Str, method_id: Str) -> Basis? {
  if router.arrival is :pushed { return none }
  key = key_for(area_id, method_id)
  @in_memory.get(key) else json.try_decode<Basis>(try Storage.get(:session, key))
}
