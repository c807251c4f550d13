// The rows that the lab saves. A form shows the message that follows each `where`.
import time
import unicode
import server/backend_uploads { SavedFile }
import server/store
import ../share/cleanliness { Cleanliness }
import ../share/harms { Harm }
import ../share/pigments { Pigment }
import ./assessment { Tally }

pub type Name = Text
  where not it.is_blank() and it.char_count() <= 100, "Enter a name of up to 100 characters."

// Two names with the same key differ only in case, spacing, invisible characters or the shape of an
// apostrophe, so a reader takes them for one.
pub fn key_of(name: Str) -> Text {
  var visible = ""
  for char in name.chars {
    if char.is_space() or unicode.is_default_ignorable(char) { continue }
    visible.push_char(if char is '‘' | '’' { '\'' } else { char })
  }

  unicode.name_key(visible)
}

pub type Note = Text where it.char_count() <= 2_000, "Keep this to 2,000 characters."

pub type Reason = Text
  where not it.is_blank() and it.char_count() <= 2_000, "Give a reason, in up to 2,000 characters."

// Who took something back, when and why.
pub data Retraction { by: Text, at: Moment, reason: Reason }

// ## Areas

// A part of a painting whose paint is alike, so that one treatment suits all of it.
pub data Area { details: AreaDetails, added_by: Text }
pub data AreaDetails { painting: Name, name: Name, pigment: Pigment, notes: Note }

// Two areas with one name would split the evidence, and a report on one would miss the other.
pub fn AreaDetails.name_key(self) -> (Text, Text) { (key_of(@painting), key_of(@name)) }

// The names of areas and methods are kept apart by a rule in rules.stet, and not by `add_unique`.
// Saved rows may share a key, and a tested one can't be renamed, so the server would never start.
pub data AreaIndexes { name: store.Index<(Text, Text)> }

pub AreaIndexes is store.Indexes<Text, Area> {
  fn add_keys(edit self, _id: Text, area: Area) { @name.add(area.details.name_key()) }
}

// ## Methods

// A way of cleaning, with everything settled but how long it's left on.
pub data Method { details: MethodDetails, added_by: Text }
pub data MethodDetails { name: Name, recipe: Note }

// Two methods with one name would split the evidence in the same way.
pub fn MethodDetails.name_key(self) -> Text { key_of(@name) }

pub data MethodIndexes { name: store.Index<Text> }

pub MethodIndexes is store.Indexes<Text, Method> {
  fn add_keys(edit self, _id: Text, method: Method) { @name.add(method.details.name_key()) }
}

// ## Patches

pub type Minutes = Int where 1 <= it <= 10_080, "Enter whole minutes, from 1 to 10,080 (a week)."

// An area's id and a number. Each area's patches are numbered from 1, as on their labels.
pub type PatchKey = (Text, Int)

// The ratings of a patch that's struck out don't count, but any report of harm on it still does.
pub data Patch {
  method_id: Text,
  minutes: Minutes,
  applied_on: time.Date,
  note: Note,
  recorded_by: Text,
  struck_out: Retraction? = none,
}

pub data PatchIndexes { method: store.Index<Text> }

pub PatchIndexes is store.Indexes<PatchKey, Patch> {
  fn add_keys(edit self, _key: PatchKey, patch: Patch) { @method.add(patch.method_id) }
}

// ## Ratings

// A patch's key and an inspector's id, so each inspector has one rating for each patch.
pub type RatingKey = (Text, Int, Text)

pub data Rating { cleanliness: Cleanliness, at: Moment }

// ## Reports of harm

// An area's id, a method's id and a number, which counts their reports in order of arrival.
pub type ReportKey = (Text, Text, Int)

// Where harm was seen, by its number in the area.
pub type Subject = patch(Int) | cleaning(Int)

// `minutes` is how long its subject was really treated.
pub data Report {
  subject: Subject,
  minutes: Minutes,
  harm: Harm,
  description: Note,
  author_id: Text,
  at: Moment,
  withdrawal: Retraction? = none,
}

pub fn Report.stands(self) -> Bool { @withdrawal is none }

pub Report is store.Row {
  version = 2

  fn upgrade(take old: ReportV1) -> Report {
    Report {
      subject: :patch(old.patch),
      minutes: old.minutes,
      harm: old.harm,
      description: old.description,
      author_id: old.author_id,
      at: old.at,
      withdrawal: old.withdrawal,
    }
  }
}

// A report as it was saved when it could only be on a patch.
data ReportV1 {
  patch: Int,
  minutes: Minutes,
  harm: Harm,
  description: Note,
  author_id: Text,
  at: Moment,
  withdrawal: Retraction? = none,
}

pub ReportV1 is store.Row

// ## Sign-offs

// An area's id and a number. Each sign-off for an area replaces the one before it.
pub type SignOffKey = (Text, Int)

// `reports_seen` is how many reports of harm there had been for this area and method when the head
// conservator opened the evidence. `tally` is how the inspectors stood when it was signed.
pub data SignOff {
  method_id: Text,
  minutes: Int,
  reports_seen: Int,
  tally: Tally,
  instructions: Note,
  signed_by: Text,
  at: Moment,
  revocation: Retraction? = none,
}

// ## Cleanings

// An area's id and a number. Each area's cleanings are numbered from 1.
pub type CleaningKey = (Text, Int)

// `sign_off` is the number of the one that it was started under, whose method and minutes it has.
// It's running until it has a `finish`.
pub data Cleaning {
  sign_off: Int,
  method_id: Text,
  signed_minutes: Int,
  place: Name,
  started_by: Text,
  started_at: Moment,
  finish: Finish? = none,
}

// How long a cleaning really stayed on. 0 is for a mistaken start.
pub type RealMinutes = Int
  where 0 <= it <= 10_080, "Enter whole minutes, from 0 to 10,080 (a week)."

// `minutes` is the first figure. `corrections.real_minutes` gives the one to go by.
pub data Finish { minutes: RealMinutes, by: Text, at: Moment }

// ## Corrections

// A cleaning's key and a number. Each cleaning's corrections are numbered from 1.
pub type CorrectionKey = (Text, Int, Int)

pub data Correction { minutes: RealMinutes, reason: Reason, by: Text, at: Moment }

// ## Checks

// A cleaning's key, and the check's own id.
pub type CheckKey = (Text, Int, Text)

// A conservator has looked at a cleaning, and found no harm. `covers` has the numbers of the
// reports that they were shown, among those for its area and method.
pub data Check { covers: List<Int>, by: Text, at: Moment }

// ## Photographs

// A patch's key, and the photograph's own id.
pub type PhotoKey = (Text, Int, Text)

pub data Photo { file: SavedFile, added_by: Text, at: Moment }
