// What someone has seen on a screen since they opened it, for the screens of evidence and of a
// cleaning. Anything else there is new to them.
//
// A screen can start over without anyone opening it. Back shows it as it was left, and starts it
// over when newer evidence comes, which may be much later. Signing in again may reload the page. If
// only the view kept what it had, a late report would then pass for one that had been there all
// along.
import json { Json }
import router

// The tab's storage outlasts a reload, and this is for a browser that allows the page none.
var in_memory = Map<Text, Text>()

// `screen` names the screen, and `shown` is what it has now. If it's being opened afresh, that
// counts as seen, and otherwise this carries on from what the tab has kept.
pub helper opening<T: Json + Owned + Copy + Equal>(
  screen: Str,
  shown: T,
  without_reports: fn(T) -> T,
) {
  pub var seen = resumed<T>(screen) else shown

  pub fn mark_seen(now_seen: T) { @seen = now_seen }

  task keep {
    restart on @seen

    seems_first_visit = router.arrival is not :pushed and resumed<T>(screen) is none
    is_stored = Storage.set(:session, "opened/{screen}", json.encode(@seen))

    // A tab that can't store anything can't tell a first visit from a reload, so any report may
    // have come since.
    if seems_first_visit and not is_stored { @seen = without_reports(@seen) }
    @in_memory[screen] = json.encode(@seen)
  }
}

// Gives none if the screen is being opened afresh, by a link or for the first time in this tab.
fn resumed<T: Json + Owned>(screen: Str) -> T? {
  if router.arrival is :pushed { return none }
  json.try_decode<T>(@in_memory.get(screen) else try Storage.get(:session, "opened/{screen}"))
}
