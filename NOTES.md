# Notes

## Open questions
There are none.

## Rules that always hold

### Who may do what
- Nobody sees anything until the head conservator has invited them. Everyone in the lab sees all of its work, but only a head conservator sees email addresses.
- A **restorer** adds areas and methods, records patches, adds photographs, and starts and finishes cleanings.
- A **conservator** can also rate patches, report harm and check cleanings.
- A **head conservator** can also sign off and revoke treatments, invite people and give roles.
- Only whoever finished a cleaning, or a head conservator, corrects its minutes.
- Nobody records, rates, reports, signs, starts, finishes, corrects or checks in someone else's name.

### Harm
- One report of harm rules out that duration and every longer one, for the same method and area, however many inspectors call it clean.
- A report is on a patch, or on a finished cleaning that was applied, at its real minutes. Both kinds rule out, halt and make a sign-off late in the same way, and are numbered together.
- A report is only saved at the minutes that its author was shown. One on a cleaning is refused if its real minutes aren't those that its dialog opened with, connected or not.
- Only its author can withdraw a report. Not even the head conservator can.
- A leaver's report stands, for good, and their ratings go on counting.
- Photographs never hold up a report of harm or a halt. At 2 Mbit/s, with no proxy, a report is saved and a halt is shown within five seconds, however many the tab has come across.
- A report is never reworded or deleted. A withdrawn one stays on record, with the reason.

### The finding
- For each area and method, the app finds the shortest application that most inspectors call clean enough and that isn't ruled out.
- "Most inspectors" are more than half of the conservators who have rated that duration, so a tie isn't enough. There's no quorum: one of one is most, and the screen warns that it's a single opinion.
- If a duration was tried on several patches, each inspector counts once, and calls it clean enough only if they said so of every such patch that they rated.
- An inspector has one rating for each patch, and only they can change it.
- Only a patch that's on record and isn't struck out can be rated.

### Signing off
- Only the duration that the app finds can be signed off, so never a longer one, or one that's ruled out.
- A sign-off is refused if a report of harm for that area and method arrived after the screen was opened, even one on a longer application, or one that has been withdrawn since. The head conservator reads it, and can then sign if the treatment is still allowed.
- The screen is opened when the head conservator follows a link to it, or first loads it in that tab. Back, Forward, a reload and signing in again after a session has ended all return to the screen that was already open, so a report that has come since is still late.
- A sign-off records the tally that the ratings gave when it was signed.
- A later report that rules out the signed duration halts the treatment at once. Withdrawing the report doesn't bring it back: it has to be signed again.
- No screen says "Approved", or counts a treatment as approved, more than a minute after it was halted, revoked or replaced, with or without a connection.
- A sign-off is never reworded or deleted. A head conservator can revoke it, with a reason.

### Cleaning
- A cleaning starts only under the sign-off that its starter was shown, and only while that's the area's approved treatment.
- No two cleanings run at once at the same place in an area. Places are limited and compared as names are.
- A running cleaning is due off at its start, by the server's clock, plus the signed minutes. It says "Take it off now" from then, even with no connection. It also says so, and why, as soon as its sign-off stops being the approved treatment.
- Anyone can finish a running cleaning, once, whatever has become of its treatment. It's never deleted, and nothing else about it changes but its real minutes, by a correction.

### Correcting
- A finished cleaning's real minutes are those of its latest correction, or else those that it was finished with. "Overran", "Not applied", "Needs checking" and any new report go by them.
- A cleaning can't be corrected while a report on it stands, not even by a head conservator. Once that's withdrawn it can, and the report keeps the minutes at which it was made.
- No figure is ever lost: the first one and every correction stay on record as they were given.
- Nobody's correction replaces one that they weren't shown. One is refused if another has been saved since its dialog was opened, even if the figure has come back to what it was.

### Recall
- A cleaning says "Harm reported" while a report on it stands.
- Any other finished cleaning says "Needs checking" while a standing report for its area and method rules out its real minutes, and no check of it covers that report. Its sign-off makes no difference.
- A check covers only the reports that its author was shown. It's kept for good, and never weakens a report or lifts a halt.
- No check covers a report that came to recall the cleaning after its screen was opened, unless a press was first stopped for it to be read. That holds even if the cleaning needed no check for a while. The screen is opened just as it is for a sign-off, so not by Back, Forward, a reload or signing in again.

### Dialogs
- No dialog closes, or loses what was typed, because its screen catches up, even if its button or its record has gone. It closes when its screen is left.
- No dialog hides "Take it off now". While one is open, the red bar is at its top, and stays there however far it's scrolled, from 320 pixels wide. But a session that has ended hides all of the lab's work, including the bar, until its owner signs in again.

### The record
- An area's patches, sign-offs and cleanings, a cleaning's corrections, and the reports for an area and a method, are each numbered 1, 2, 3 in order of arrival.
- A patch is saved only under the method's name and recipe that its recorder was shown.
- A patch's area, method and minutes never change, and a patch is never deleted.
- A patch that was recorded wrongly is struck out: by a head conservator, or by whoever recorded it if nobody has rated it. Its ratings stop counting, but harm that's reported on it always counts.
- Only whoever added a photograph can remove it.
- No photograph is removed from a patch while a report on that patch stands, even if the patch is struck out.
- Once a patch has been recorded, its method can't be changed or removed, and its area can't be renamed or removed.

## Other rules
- A patch is rated Unchanged, Partly clean, Clean enough or Fully clean. The last two count as clean enough.
- A patch's minutes are whole, from 1 to a week's worth. A patch can be dated from 1900-01-01 to today in Italy, and any other day is refused at its field. One that's already on record keeps its date.
- The dialog for a patch shows the method's name and recipe as they were when it was chosen. If either has changed since, saving is refused, what was typed stays, and the dialog shows what the method now says. The restorer can then save again, or choose another.
- A patch isn't refused because its area was renamed while it was being recorded. Only the method is compared with what the restorer saw.
- A patch can be recorded at a duration that's ruled out, with a warning, since it's evidence either way.
- A conservator may rate a patch that they recorded, and check a cleaning that they did. Colleagues' ratings are folded away on a patch's screen until they've given theirs, but aren't secret.
- An author who has been demoted can still withdraw their report, but can no longer change their ratings.
- An area has one treatment at a time. A new sign-off replaces the last, which never comes back.
- A sign-off is also refused if the finding has changed, or the area has had another sign-off, since the screen was opened. After any of these refusals, pressing "I've read what's new" counts as opening the screen again. One press covers all that's drawn, even a report that appeared a moment before.
- A browser whose storage is full or turned off can't remember what was seen before a reload. So unless the evidence or a cleaning was reached by a link in the app, it treats every report as late.
- An approved treatment that the server hasn't confirmed within the last minute is "Not confirmed". That gives the time of the last confirmation, by the device's own clock, with the date if that isn't today. It can't be dismissed, the method, minutes and instructions stay readable, and the true status returns once the server answers. A screen that stays connected never turns to it.
- A treatment is also "Not confirmed" until the page's script has started, and if the page has heard that it has ended but not yet how. The first screen has a total for these while there are any.
- On a screen that's out of touch, the step that's marked "Gentlest that works" stays as it was, since it's a finding and not an approval.
- The treatment's card on an area's screen has the recipe whenever it has the instructions.
- Starting a cleaning is only offered under "Approved". Its dialog keeps to the sign-off that it opened with, and a refusal keeps the place. If another has been signed since, the starter has to ask to be shown it.
- Running cleanings come first on the first screen and their area's, with any that must come off at the top. While one must, a red bar stays in view however far the screen is scrolled.
- "Take it off now" is only on the first screen, the area's and the cleaning's own, with no sound or notification, so a locked phone says nothing.
- A running cleaning isn't told to come off early because its screen is out of touch. Its treatment says "Not confirmed", and it keeps its due time, though a halt can't reach it.
- A page learns the server's time as it starts and every minute, and counts on from that with no connection. Until its first answer, it goes by the device's clock.
- A cleaning's real minutes are whole, from 0 to 10,080. Finishing offers the time from its start to when the dialog was opened, rounded up, even if that's too long to be accepted. More than the signed minutes is marked "Overran", and 0 reads "Not applied".
- A correction has minutes in the same range, other than those that the cleaning has now, and a reason of up to 2,000 characters. There's no limit on how many there are.
- A cleaning is marked "Corrected" wherever its minutes are listed, even if they've come back to the first figure. A report's own minutes aren't marked. The cleaning's screen has the first figure and then each correction, with who made it, when and why.
- The dialog for a correction keeps to the figure that it opened with. If another has been saved since, even by the same person in another tab, saving is refused, what was typed stays, and the dialog shows the new figure. It can then be saved again.
- A correction leaves a cleaning's checks as they are, so a check still covers its reports if the minutes go up. A report or a check that arrives after a correction to 0 is refused with "That cleaning wasn't applied", and a report's dialog keeps what was typed.
- The dialog for a report on a cleaning keeps to the minutes that it opened with, so it's saved if they've been corrected and corrected back. If they differ, the refusal keeps what was typed, says that no harm is on record yet, and shows the new figure, which counts as opening the dialog again. At 0 the dialog says that the cleaning wasn't applied, and a refusal leaves its figure as it was.
- Cleanings have no ratings or photographs, and add no step to the ladder. A step at just the minutes of a harmed cleaning says "Harm reported", though its patches don't. A report on a cleaning always names the cleaning and its place.
- Cleanings that need checking come first in every conservator's round and add to its count, and each area's card counts its own.
- "Checked, no harm" is offered while a cleaning needs checking, beside the reports that recall it. A press that's stopped for a new report saves nothing, and marks it "New". A report is also new if it's a correction that makes it recall the cleaning, or if the screen opened with "Harm reported", and so didn't list it. Any other change to that list while it's drawn, such as a withdrawal, stops the next press too. A check from a screen that's out of date is still kept, and covers what that screen showed.
- Every time of day is in 24 hours, in the device's time zone.
- If the ratings change after a sign-off, the treatment stays approved, with a caution.
- Anyone in the lab can correct an area's pigment and notes, even after a sign-off, and no record is kept.
- While a report stands on a patch, its screen says that its photographs can't be removed, including any that are about to be added. Once every report on it is withdrawn, they can be, and no record is kept.
- A patch's photographs are fetched one at a time, oldest first, and only while its screen is showing. One that's open in the viewer goes first. Each says "Loading…" until all of it has come, and one that fails is tried again after the others. The viewer says so if someone else removes the one that it's showing.
- Photographs keep their metadata, such as where they were taken, and there's no limit on how many there are.
- Names that differ only in case, spacing, invisible characters or the shape of an apostrophe count as the same, so "3 %" is "3%". No person or method can take another's name, and nor can an area within its painting. Any that already share one stay as they are.
- The server sends every screen already drawn, and without a panic. It leaves to the browser one that would add over 512 KB or whose data takes over 250 ms, as in a very large lab, and the refusal of People to someone who isn't a head conservator.
- A head conservator whom ADMIN_EMAIL adds is called "Head conservator", with a number if that name is taken.
