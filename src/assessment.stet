// The lab's rule for reading its test patches, for one area and one method. These are plain
// functions on plain values, and every screen and every sign-off goes by them.

// One inspector's rating of one patch.
pub data Vote { inspector: Text, minutes: Int, is_clean_enough: Bool }

// How many inspectors have rated a duration, and how many of those call it clean enough.
pub data Tally { clean_enough: Size, inspectors: Size }

// `harmful` has the minutes of each report of harm that hasn't been withdrawn.
pub data Evidence { votes: List<Vote>, harmful: List<Int> }

fn Evidence.inspectors(self, minutes: Int) -> Set<Text> {
  claim every name: Text {
    result.has(name) == any vote in @votes { vote.minutes == minutes and vote.inspector == name }
  }

  Set.of(@votes.filter(vote => vote.minutes == minutes).map(vote => vote.inspector))
}

// A duration may have been tried on several patches. Each inspector still counts once, and is only
// satisfied if they were with every one that they rated.
fn Evidence.satisfied(self, minutes: Int) -> Set<Text> {
  claim every name: Text {
    result.has(name)
      == (@inspectors(minutes).has(name) and every vote in @votes {
        if vote.minutes == minutes and vote.inspector == name { vote.is_clean_enough }
      })
  }

  cast = @votes.filter(vote => vote.minutes == minutes)
  doubters = Set.of(cast.filter(vote => not vote.is_clean_enough).map(vote => vote.inspector))
  Set.of(cast.map(vote => vote.inspector).filter(name => not doubters.has(name)))
}

pub fn Evidence.tally(self, minutes: Int) -> Tally {
  // The rule on a sign-off's tally calls this too, so only this claim would notice a slip in it.
  claim result.clean_enough == @satisfied(minutes).size
  claim result.inspectors == @inspectors(minutes).size

  Tally { clean_enough: @satisfied(minutes).size, inspectors: @inspectors(minutes).size }
}

// A tie isn't a majority.
pub fn Tally.is_majority(self) -> Bool {
  claim result == (@clean_enough * 2 > @inspectors)

  @clean_enough > @inspectors / 2
}

// The shortest duration that's ruled out. So is every longer one.
pub fn Evidence.ruled_out_from(self) -> Int? { @harmful.min() }

pub fn Evidence.is_ruled_out(self, minutes: Int) -> Bool {
  claim result == any harmed in @harmful { harmed <= minutes }

  @ruled_out_from() is some(limit) and limit <= minutes
}

fn Evidence.works(self, minutes: Int) -> Bool {
  claim result
    == (@satisfied(minutes).size * 2 > @inspectors(minutes).size
      and every harmed in @harmful { minutes < harmed })

  @tally(minutes).is_majority() and not @is_ruled_out(minutes)
}

// The shortest application that most inspectors call clean enough, and that isn't ruled out.
pub fn Evidence.finding(self) -> Int? {
  claim if result is some(found) {
    @works(found) and any vote in @votes { vote.minutes == found }
  }

  claim every vote in @votes {
    if @works(vote.minutes) { result is some(found) and found <= vote.minutes }
  }

  // Whatever the votes say, the paint is never given as long as has been seen to harm it.
  claim if result is some(found) {
    every harmed in @harmful { found < harmed }
  }

  @votes.map(vote => vote.minutes).filter(minutes => @works(minutes)).min()
}
