// Each letter is one inspector's vote: a capital is for clean enough.
fn votes(minutes: Int, letters: Str) -> List<Vote> {
  var found = List<Vote>()
  for letter in letters.chars {
    inspector: Text = "{letter}".lower_ascii()
    found.push(Vote { inspector, minutes, is_clean_enough: letter is 'A'..='Z' })
  }

  found
}

fn finding(take all_votes: List<Vote>, take harmful: List<Int> = []) -> Int? {
  Evidence { votes: all_votes, harmful }.finding()
}

test "the finding is the shortest duration with a majority, in whatever order they were tried" {
  expect finding(votes(20, "ABC") + votes(5, "Abc") + votes(10, "ABc")) == 10
  expect finding(votes(5, "ABC") + votes(10, "abc")) == 5
  expect finding(votes(5, "A")) == 5
  expect finding([]) is none
}

test "a tie isn't enough" {
  expect finding(votes(5, "ABcd")) is none
  expect finding(votes(5, "ABcd") + votes(10, "ABCd")) == 10
}

test "one report rules out its duration and the longer ones, but not the shorter" {
  unanimous = votes(10, "ABC") + votes(20, "ABC")
  expect finding(unanimous, [each(1, 9, 10)]) is none
  expect finding(unanimous, [each(11, 20, 30)]) == 10
  expect finding(unanimous, [30, 10, 20]) is none
}

test "an inspector counts once, however many patches of a duration they rate" {
  expect finding(votes(5, "AAAb")) is none
  expect Evidence { votes: votes(5, each("AaB", "aAB")), harmful: [] }.tally(5)
    == Tally { clean_enough: 1, inspectors: 2 }
}

type Inspector = Int where 0 <= it <= 3
type Length = Int where 1 <= it <= 4

// This goes through the durations in order, and asks each inspector in turn.
fn slow_finding(ratings: [(Inspector, Length, Bool)], harmful: [Length]) -> Int? {
  for minutes in 1..=4 {
    if harmful.any(harmed => harmed == minutes) { return none }
    var lead = 0
    for inspector in 0..=3 {
      if ratings.any(it => it.0 == inspector and it.1 == minutes and not it.2) {
        lead -= 1
      } else if ratings.any(it => it.0 == inspector and it.1 == minutes) {
        lead += 1
      }
    }

    if lead > 0 { return minutes }
  }

  none
}

test "the finding matches a slow model" (ratings: List<(Inspector, Length, Bool)>, harm: Length?) {
  all_votes = ratings.map(it => Vote { inspector: "{it.0}", minutes: it.1, is_clean_enough: it.2 })
  harmful: List<Length> = if harm is some(minutes) { [minutes] } else { [] }
  expect finding(all_votes, harmful.map(it => Int(it))) == slow_finding(ratings, harmful)
}
