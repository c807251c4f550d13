// What each screen of evidence, and each cleaning's, had when this tab last opened it.
//
// A screen can start over without anyone opening it. Back shows it as it was left, and starts it
// over when newer evidence comes, which may be much later. Signing in again may reload the page. If
// only the view kept what it had, a late report would then pass for one that had been there all
// along.
import json { Json }
import router

// The tab's storage outlasts a reload, and this is for a browser that allows the page none.
var in_memory = Map<Text, Text>()

// `screen` says which one it is. A tab that can't store anything can't tell a reload from a first
// visit, so unless a link led to the screen, this puts `none_seen` in place of what it opened with.
pub fn remember<T: Json + Owned + Copy>(screen: Str, edit opened: T, none_seen: T) {
  seems_new = router.arrival is not :pushed and resumed<T>(screen) is none
  is_stored = Storage.set(:session, "opened/{screen}", json.encode(opened))
  if seems_new and not is_stored { opened = none_seen }
  @in_memory[screen] = json.encode(opened)
}

// Gives none if the screen is being opened afresh, by a link or for the first time in this tab.
pub fn resumed<T: Json + Owned>(screen: Str) -> T? {
  if router.arrival is :pushed { return none }
  json.try_decode<T>(@in_memory.get(screen) else try Storage.get(:session, "opened/{screen}"))
}
