// A small lab for the scenes to work in.
import calls { Seen }
import time
import test_tabs { BrowserTab }
import server/scenarios { TestClient, wait }
import ../share/cleanliness { Cleanliness }
import ./account { signed_in }
import ./areas { area_named }
import ./cleanings
import ./methods { method_named }
import ./patches { NewPatch }
import ./people { invited }
import ./recalls
import ./reports
import ./records { MethodDetails, Minutes, Name, Note, RealMinutes }
import ./ratings

// Rosa is a restorer, and Anna, Bruno and Carla are conservators. The areas and methods are ids.
pub data Lab {
  head: TestClient,
  rosa: TestClient,
  anna: TestClient,
  bruno: TestClient,
  carla: TestClient,
  mantle: Text,
  sky: Text,
  agar: Text,
  resin: Text,
  agar_details: MethodDetails,
}

pub fn open_lab(agar_recipe: Note = "") -> Lab {
  agar_details = MethodDetails { name: "Agar", recipe: agar_recipe }
  rosa = invited("Rosa").0
  Lab {
    head: signed_in("head"),
    anna: invited("Anna", :conservator).0,
    bruno: invited("Bruno", :conservator).0,
    carla: invited("Carla", :conservator).0,
    mantle: rosa.send(Server.areas.add(area_named("Mantle"))),
    sky: rosa.send(Server.areas.add(area_named("Sky"))),
    agar: rosa.send(Server.methods.add(agar_details)),
    resin: rosa.send(Server.methods.add(method_named("Resin"))),
    rosa,
    agar_details,
  }
}

pub fn new_patch(method_id: Str, minutes: Minutes, day: Str = "2027-02-26") -> NewPatch {
  NewPatch { method_id, minutes, applied_on: time.Date.parse(day) else panic("a date"), note: "" }
}

pub fn seen_as(name: Name) -> Seen<MethodDetails> { Seen.of(method_named(name)) }

// Rosa records a patch, which is of agar on the mantle unless it says otherwise.
pub fn Lab.patch(self, minutes: Minutes, area: Str? = none, method: Str? = none) -> Int {
  seen = if method == @resin { seen_as("Resin") } else { Seen.of(@agar_details) }
  @rosa.send(Server.patches.record(area else @mantle, seen, new_patch(method else @agar, minutes)))
}

// Anna gives the first of these ratings, Bruno the second and Carla the third.
pub fn Lab.rate(self, patch: Int, given: [Cleanliness], area: Str? = none) {
  inspectors = [copy @anna, copy @bruno, copy @carla]
  for i, cleanliness in given {
    inspectors[i].send(Server.ratings.rate(area else @mantle, patch, cleanliness))
  }
}

pub fn Lab.report(self, author: TestClient, patch: Int, area: Str? = none) {
  author.send(Server.reports.add(area else @mantle, patch, :blanching, ""))
}

// Withdraws a report about agar on the mantle.
pub fn Lab.withdraw(self, author: TestClient, report: Int) {
  author.send(Server.reports.withdraw(@mantle, @agar, report, "It dried out"))
}

// Rosa starts and finishes cleanings on the mantle.
pub fn Lab.start(self, place: Name, sign_off: Int = 1) -> Int {
  @rosa.send(Server.cleanings.start(@mantle, sign_off, place))
}

pub fn Lab.finish(self, cleaning: Int, minutes: RealMinutes) {
  @rosa.send(Server.cleanings.finish(@mantle, cleaning, minutes))
}

pub fn Lab.clean(self, minutes: RealMinutes, place: Name = "Left hem") {
  @finish(@start(place), minutes)
}

// Its author has been shown the minutes that the cleaning has now.
pub fn Lab.report_cleaning(self, author: TestClient, cleaning: Int) {
  listed = @rosa.send(Server.cleanings.in_area(@mantle))
  minutes = listed.first_where(it => it.number == cleaning)?.finish?.minutes else 0
  author.send(Server.reports.add_on_cleaning(@mantle, cleaning, minutes, :blanching, ""))
}

// `shown` has the numbers of the reports that its author was shown.
pub fn Lab.check(self, author: TestClient, cleaning: Int, shown: List<Int>) {
  author.send(Server.recalls.check(@mantle, cleaning, Seen.of(shown)))
}

// This leaves the tab with no signal, on its first screen as that was left.
pub fn go_back_with_no_signal(tab: BrowserTab, link: Str = "Mantle") {
  tab.click(link)
  wait(1s)
  tab.set_network(:offline)
  tab.back()
  wait(1s)
}
