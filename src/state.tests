// These tests break each rule in `State.rules` on purpose. The mutations never do, so nothing else
// would notice if a rule were weakened or removed.
import time
import ./areas { area_named }
import ./methods { method_named }

fn patch_by(recorded_by: Str, minutes: records.Minutes = 10) -> Patch {
  Patch { method_id: "agar", minutes, applied_on: time.date(Moment.epoch()), note: "", recorded_by }
}

const clean = Rating { cleanliness: :clean_enough, at: Moment.epoch() }

// Rosa has tried agar on the mantle for 10 minutes, and Anna calls that clean enough. The sky and
// the resin are untouched.
fn starting_state() -> State {
  var db = State {}
  for name in ["mantle", "sky"] {
    db.areas.insert(name, Area { details: area_named(name), added_by: "rosa" })
  }

  for name in ["agar", "resin"] {
    db.methods.insert(name, Method { details: method_named(name), added_by: "rosa" })
  }

  db.patches.insert(("mantle", 1), patch_by("rosa"))
  db.ratings.insert(("mantle", 1, "anna"), clean)
  db
}

table role_of(user_id: Str) -> Role {
  "head" => :head
  "rosa" => :restorer
  else   => :conservator
}

// Returns the name of the rule that this edit breaks, or "" if it's allowed.
fn broken_by(user_id: Str, make_edit: fn(edit State)) -> Text {
  before = starting_state()
  var after = copy before
  var tx = saved_state.fake_tx(user_id, Moment.epoch(), role_of(user_id).rank())
  make_edit(edit after)
  saved_state.run_rules(before, after, edit tx)
  if tx.broken_rule is some(rule) { "{rule.text()}" } else { "" }
}

test "only the head can set someone else's name" {
  expect broken_by(each("anna", "head"), db => db.names.put("anna", "Anna")) == ""
  expect broken_by("bruno", db => db.names.put("anna", "Anna")).contains("someone else's name")
}

test "a patch is recorded in one's own name, with an area and a method that exist" {
  expect broken_by("rosa", db => db.patches.put(("sky", 1), patch_by("rosa"))) == ""
  expect broken_by("head", db => db.patches.put(("sky", 1), patch_by("rosa"))).contains("own name")
  expect broken_by("rosa", db => db.patches.put(("sea", 1), patch_by("rosa"))).contains("exist")

  unknown = Patch { ..patch_by("rosa"), method_id: "laser" }
  expect broken_by("rosa", db => db.patches.put(("sky", 1), unknown)).contains("exist")
}

test "a patch is never changed or deleted" {
  rule = "a patch is never"
  expect broken_by("rosa", db => db.patches.put(("mantle", 1), patch_by("rosa", 5))).contains(rule)
  expect broken_by("head", db => db.patches.remove(("mantle", 1))).contains(rule)
}

test "what has been tested keeps its meaning" {
  expect broken_by("rosa", db => {
    db.areas.remove("sky")
    db.methods.remove("resin")
  }) == ""

  expect broken_by("head", db => db.methods.remove("agar")).contains("a method")
  expect broken_by("head", db => db.areas.remove("mantle")).contains("an area")

  stronger = Method {
    details: records.MethodDetails { name: "agar", recipe: "9%" },
    added_by: "rosa",
  }

  expect broken_by("head", db => db.methods.put("agar", stronger)).contains("a method")

  renamed = Area {
    details: each(area_named("robe"), area_named("mantle", "Pietà")),
    added_by: "rosa",
  }

  expect broken_by("head", db => db.areas.put("mantle", renamed)).contains("an area")
}

test "only a conservator rates a patch, and only for themselves" {
  rule = "only a conservator rates"
  expect broken_by("bruno", db => db.ratings.put(("mantle", 1, "bruno"), clean)) == ""
  expect broken_by("rosa", db => db.ratings.put(("mantle", 1, "rosa"), clean)).contains(rule)
  expect broken_by("head", db => db.ratings.put(("mantle", 1, "bruno"), clean)).contains(rule)
  expect broken_by("head", db => db.ratings.remove(("mantle", 1, "anna"))).contains(rule)
}
