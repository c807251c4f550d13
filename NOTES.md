# Notes

## Rules that always hold

### Who may do what
- Nobody sees anything until the head conservator has invited them. Everyone in the lab sees all of its work, but only a head conservator sees email addresses.
- A **restorer** adds areas and methods, records patches, adds photographs, and starts and finishes cleanings.
- A **conservator** can also rate patches, report harm and check cleanings.
- A **head conservator** can also sign off and revoke treatments, invite people and give roles.
- Only whoever finished a cleaning, or a head conservator, corrects its minutes.
- Nobody records, rates, reports, signs, starts, finishes, corrects or checks in someone else's name.

### Harm
- One report of harm rules out that duration and every longer one, for the same method and area, however many inspectors call it clean.
- A report is on a patch, or on a finished cleaning that was applied, at its real minutes. Both kinds rule out, halt and make a sign-off late in the same way, and are numbered together.
- Only its author can withdraw a report, even after a demotion, and not even the head conservator can. A leaver's report stands for good.
- Photographs never hold up a report of harm or a halt. At 2 Mbit/s, with no proxy, a report is saved and a halt is shown within five seconds, however many the tab has come across.

### The finding
- For each area and method, the app finds the shortest application that most inspectors call clean enough and that isn't ruled out.
- "Most inspectors" are more than half of the conservators who have rated that duration, so a tie isn't enough. There's no quorum: one of one is most, and the screen warns that it's a single opinion.
- If a duration was tried on several patches, each inspector counts once, and calls it clean enough only if they said so of every such patch that they rated.
- An inspector has one rating for each patch, and only they can change it. A leaver's ratings go on counting.
- Only a patch that's on record and isn't struck out can be rated.

### Treatments
- Only the duration that the app finds can be signed off, so never a longer one, or one that's ruled out. A sign-off records the tally that the ratings then gave.
- A later report that rules out the signed duration halts the treatment at once. Withdrawing the report doesn't bring it back: it has to be signed again.
- No screen says "Approved", or counts a treatment as approved, more than a minute after it was halted, revoked or replaced, with or without a connection.

### Cleanings
- A cleaning starts only under the area's approved treatment. No two run at once at the same place in an area.
- A running cleaning is due off at its start, by the server's clock, plus the signed minutes. It says "Take it off now" from then, even with no connection. It also says so, and why, as soon as its sign-off stops being the approved treatment.
- Anyone can finish a running cleaning, once, whatever has become of its treatment.
- A finished cleaning's real minutes are those of its latest correction, or else those that it was finished with. "Overran", "Not applied", "Needs checking" and any new report go by them.
- A cleaning can't be corrected while a report on it stands, not even by a head conservator. Once that's withdrawn it can, and the report keeps the minutes at which it was made.

### Recalls
- A cleaning says "Harm reported" while a report on it stands.
- Any other finished cleaning says "Needs checking" while a standing report for its area and method rules out its real minutes, and no check of it covers that report. Its sign-off makes no difference.
- A check covers only the reports that its author was shown. It's kept for good, and never weakens a report or lifts a halt.

### What's new since a screen was opened
- A screen of evidence, or a cleaning's, is opened when someone follows a link to it, or first loads it in that tab. Back, Forward, a reload and signing in again all return to the screen that was already open.
- A sign-off is refused if a report for that area and method arrived after the screen was opened, even one on a longer application, or one that has been withdrawn since. The head conservator reads it, and can then sign if the treatment is still allowed.
- No check covers a report that came to recall the cleaning after its screen was opened, unless a press was first stopped for it to be read. That holds even if the cleaning needed no check for a while.

### Dialogs
- Each of these dialogs keeps to what it opened with. If that has changed, saving is refused, connected or not, and what was typed stays. The dialog then shows what's new, which counts as opening it again.
  - A patch keeps to its method's name and recipe, as they were when it was chosen.
  - A start keeps to its sign-off. The starter has to ask to be shown a newer one.
  - A correction keeps to the cleaning's corrections, so it's refused after anyone's, even if the figure has come back.
  - A report on a cleaning keeps to its real minutes, so it's saved if they've been corrected and corrected back.
- No dialog closes, or loses what was typed, because its screen catches up, even if its button or its record has gone. It closes when its screen is left.
- No dialog hides "Take it off now". While one is open, the red bar is at its top, and stays there however far it's scrolled, from 320 pixels wide. But a session that has ended hides all of the lab's work, including the bar, until its owner signs in again.

### The record
- No patch, report, sign-off, cleaning or correction is ever deleted or reworded. A patch can be struck out, a report withdrawn and a sign-off revoked, each with a reason. A cleaning keeps its first figure beside its corrections.
- An area's patches, sign-offs and cleanings, a cleaning's corrections, and the reports for an area and a method, are each numbered 1, 2, 3 in order of arrival.
- A patch is struck out by a head conservator, or by whoever recorded it if nobody has rated it. Its ratings stop counting, but harm that's reported on it always counts.
- Only whoever added a photograph can remove it, and not while a report on its patch stands, even if the patch is struck out.
- Once a patch has been recorded, its method can't be changed or removed, and its area can't be renamed or removed.

## Other rules

### People and names
- Names that differ only in case, spacing, invisible characters or the shape of an apostrophe count as the same, so "3 %" is "3%". No person or method can take another's name, and nor can an area within its painting, though saved ones may already share one. A cleaning's place is limited and compared as a name is.
- Only a head conservator sets someone else's name. One whom ADMIN_EMAIL adds is called "Head conservator", with a number if that name is taken.

### Areas, patches and ratings
- Anyone in the lab can correct an area's pigment and notes, at any time.
- A patch's minutes are whole, from 1 to a week's worth. A new patch is dated from 1900-01-01 to today in Italy, and any other day is refused at its field.
- A patch can be recorded at a duration that's ruled out, with a warning, since it's evidence either way.
- A patch is rated Unchanged, Partly clean, Clean enough or Fully clean. The last two count as clean enough.
- A conservator may rate a patch that they recorded, but can't change their ratings once they've been demoted. Colleagues' ratings are folded away on a patch's screen until they've given theirs, but aren't secret.

### Photographs
- A patch can have any number of photographs, and no record is kept of one that's removed. While a report stands on the patch, its screen says that they can't be removed, including any that are about to be added.
- They're fetched oldest first, and only while their patch's screen is showing. One that's open in the viewer goes first. Each says "Loading…" until all of it has come, and one that fails is tried again after the others. The viewer says so if someone else removes the one that it's showing.

### Treatments
- An area has one treatment at a time. A new sign-off replaces the last, which never comes back.
- After a sign-off is refused for something new, pressing "I've read what's new" counts as opening the screen again. One press covers all that's drawn, even a report that appeared a moment before.
- The treatment's card on an area's screen has the recipe whenever it has the instructions.
- "Not confirmed" gives its time by the device's own clock, with the date if that isn't today. It can't be dismissed, and the method, minutes and instructions stay readable. A screen that stays connected never turns to it.
- A treatment is also "Not confirmed" until the page's script has started, and if the page has heard that it has ended but not yet how. The first screen has a total for these while there are any.

### Running cleanings
- Starting a cleaning is only offered under "Approved".
- "Take it off now" is on the first screen, the area's and the cleaning's own. Running cleanings come first there, with any that must come off at the top. While one must, a red bar stays in view however far the screen is scrolled.
- A cleaning isn't told to come off early because its screen is out of touch. It keeps its due time, though a halt can't reach it.
- A page learns the server's time as it starts and every minute, and counts on from that with no connection. Until its first answer, it goes by the device's clock.

### Finished cleanings
- A cleaning's real minutes are whole, from 0 to 10,080. Finishing offers the time from its start to when the dialog was opened, rounded up, even if that's too long to be accepted. More than the signed minutes is marked "Overran", and 0 reads "Not applied".
- A correction has minutes in the same range, other than those that the cleaning has now, and a reason of up to 2,000 characters. There's no limit on how many there are.
- A cleaning is marked "Corrected" wherever its minutes are listed, even if they've come back to the first figure. A report's own minutes aren't marked. The cleaning's screen has the first figure and then each correction, with who made it, when and why.
- A report that's refused because the minutes have changed says that no harm is on record yet. At 0, a report or a check is refused with "That cleaning wasn't applied." The report's dialog says so too, but keeps to its earlier figure.
- Cleanings have no ratings or photographs, and add no step to the ladder. A step at just the minutes of a harmed cleaning says "Harm reported", though its patches don't. A report on a cleaning always names the cleaning and its place.

### Checks
- Cleanings that need checking come first in every conservator's round and add to its count, and each area's card counts its own. A conservator may check a cleaning that they did.
- "Checked, no harm" is offered while a cleaning needs checking, beside the reports that recall it. A check from a screen that's out of date is still kept, and covers what that screen showed.
- A press that's stopped for a new report saves nothing, and the report is marked "New". A report is also new if it's a correction that makes it recall the cleaning, or if the screen opened with "Harm reported", and so didn't list it.
- Any other change to that list while it's drawn, such as a withdrawal, stops the next press too.

### Every screen
- Every time of day is in 24 hours, in the device's time zone.
- A browser whose storage is full or turned off can't remember what was seen before a reload. So unless the evidence or a cleaning was reached by a link in the app, it treats every report as new.
- The server sends every screen already drawn, and without a panic. It leaves to the browser one that would add over 512 KB or whose data takes over 250 ms, as in a very large lab, and the refusal of People to someone who isn't a head conservator.
