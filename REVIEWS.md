# Reviews

Bugs 1, 2 and 3 have since been fixed, and so have gaps 9 and 13. The owner has decided that the rest stay as they are, including bug 4.

## 2027-01-09, of a7a9426

Two bugs, both in the page. Each was seen in a scene, and in Chromium against the built server.

In every case here, Mantle has patches 1, 2 and 3 of Agar, at 5, 10 and 20 min, and Agar is signed off for 10 min. Rosa is a restorer, and Anna and Bruno are conservators.

### Bug 1: "Checked, no harm" can clear a new report without stopping for it to be read
**Input.** Cleaning 1 is finished with 10 minutes, and Bruno reports harm on patch 2. Anna opens the cleaning from her round, reads that report, and goes to look at the wall. Her screen stays open, and one of these happens:
- Bruno withdraws his report, since he named the wrong patch.
- A colleague records "Checked, no harm" on cleaning 1.
- Before she goes, she follows the link to Mantle, loses her signal, and presses Back, which shows the cleaning with that one report. The signal returns after the next step.

Bruno then reports harm on patch 1. Anna comes back, and presses "Checked, no harm" once.

**Right answer.** The press is stopped, and the cleaning still needs checking. NOTES.md says of the reports that recall a cleaning: "If those change while the screen is open, the next press is stopped, so that they're read." It is stopped if none of the three happens.

**What it did.** All three times, the first press saved a check that covers the new report. That report had been drawn, but with no mark or warning. The cleaning lost "Needs checking" and left every conservator's round, and a check can't be taken back.

A reload after the new report does the same. NOTES.md only says of a sign-off that a reload doesn't open the screen afresh, so that one is for the owner to decide.

### Bug 2: after Back with no signal, a colleague's correction closes the dialog
**Input.** Cleaning 1 is finished with 45 minutes. Rosa opens it, follows the link to Mantle, loses her signal, and presses Back. She presses "Correct the minutes", and types 10 and "Saved late". The head conservator corrects it to 12. Rosa presses "Save correction", and her signal returns.

**Right answer.** It's refused, "what was typed stays, the dialog shows the new figure, and it can then be saved again", as the ticket's case 7 and NOTES.md have it.

**What it did.** It was refused, but the dialog closed, so she has to open it and type both again. A notice quoted her two fields as one: “10 Saved late”. The dialog also closes if she hasn't yet pressed Save. Nothing wrong was saved.

### For the owner to decide
README.md or NOTES.md names or allows each of these, and each could hurt. The worst are first.
1. **Harm on a cleaning that was saved late halts nothing, and blocks its correction.** Cleaning 1 really had 10 minutes, and was saved as 45, which is the ticket's own story. Anna reports harm on it. Agar for 10 min stays "Approved", Rosa can start another cleaning, and even the head conservator's correction to 10 is refused. The ticket makes no such exception. This is the open question in NOTES.md.
2. **A restorer can end the recall of their own cleaning, and keep harm from being reported on it.** Rosa corrects a cleaning that needs checking from 50 to 0. It no longer needs checking, and Anna's report on it is refused with "That cleaning wasn't applied." Only Rosa or a head conservator can put that right.
3. **A check outlasts any correction upwards.** A cleaning that was checked at 45 min and then corrected to 450 doesn't need checking again, unless another report now reaches it.
4. **A patch's wrong minutes stay in its report.** A patch of 10 minutes is recorded as 100, harm is reported on it, and it's struck out. Agar for 10 min stays "Approved" until someone records the patch again and reports again.
5. **Harm can't be reported on a running cleaning.** A conservator who sees the paint lifting is told "Finish it first", and has to give its minutes before the others are warned.
6. **With no signal, one press on a link takes "Take it off now" away.** From Mantle's screen, "Areas" leads to "The server can't be reached", where a running cleaning's due time passes with no warning. Back brings the list back. Also, a running cleaning's own screen never says "Not confirmed". Three minutes after a halt that it hadn't heard of, it only said that it couldn't be brought up to date.
7. **A leaver's mistake is for good.** Bruno reports harm on a cleaning that was saved as 1 minute in place of 10, and leaves. Every duration of Agar is then ruled out on Mantle, and nobody else can withdraw the report or correct the minutes.
8. **An approval outlasts what it rested on.** Rosa changes Mantle's pigment from azurite to gilding, and the treatment stays "Approved", with no caution and no record. If its only favorable rating is changed to "Unchanged", it gets a caution, but cleanings still start under it.

### What else was tried, with no bug found
- **Late reports and the sign-off:** a reload, a slow reload, leaving the site and coming Back, a hidden tab, a link with no signal, a session's end, and a server that was down for 7 minutes. The report stayed late every time.
- **"Approved"** gave way to "Not confirmed" 56 seconds after the signal was cut.
- **Strangers and leavers:** their calls, and a stranger's drawn screens and photographs, were refused. So were inviting an address that's in use, and withdrawing an invitation that had been accepted.
- **Repeats and races:** 16 corrections at once and 16 starts at one place each saved one. A report that was sent again after a restart was filed once. A second Enter didn't get a refused correction through.
- **Odd input:** minutes such as "10,5", "1e1" and "1:30", the extreme integers as numbers, invisible reasons, methods' names that differ in their spaces or in how an accent is typed, and empty, SVG and oversized photographs.
- **Size:** with 300 patches, 6 inspectors, 42 reports and 1,200 cleanings in one area, no query that was timed took over 0.1 s.

A real phone, a real mail relay and a restored backup weren't tried.

## 2027-01-09, of 5c0ae84

This looked where the review above didn't. The code is the same, so its two bugs are still open, and the numbers here go on from its own. The cases use its lab, and each was seen against the built server, with Chromium for the page.

### Bug 3: while a patch's photographs load, a report of harm isn't saved, and a halt doesn't arrive
**Input.** The server is reached over HTTP/1.1, as in README.md's setup for a local network with no proxy. Patch 2 has six photographs of 5 MB each, a quarter of the limit. The connection is a steady 2 Mbit/s, and this browser hasn't shown them before.
- Anna follows the link from Mantle to patch 2, presses "Report harm", fills it in, and presses "Send report".
- Or Rosa, who has a cleaning running on Mantle, follows the link to patch 2 and presses Back. Three seconds later Anna reports harm on patch 2, from another device.

**Right answer.** The report is saved, and halts the treatment, in a second or so. NOTES.md says that a running cleaning says "Take it off now" "as soon as its sign-off stops being the approved treatment", and that "a screen that stays connected never turns to" "Not confirmed". README.md mentions that there are no thumbnails, but not that a photograph can hold up anything else.

**What it did.**
- Anna's dialog waited for 118 seconds, saying from the 30th that the server wasn't answering. It then said "That didn't get through, and wasn't saved." So no harm was on record, and nothing was halted.
- Rosa's screen of Mantle said "Approved" for 49 seconds after the halt, with a notice that it couldn't be brought up to date, and then "Not confirmed". **"Take it off now" came 119 seconds after the halt.** With no photographs it came at once.

Anna's report was held up for 24 seconds by five photographs, and for 45 by twelve at 10 Mbit/s. It was saved in a second with four photographs, or with six through a proxy that speaks HTTP/2. The results for six were the same at a phone's width. For Anna, Chromium's own throttle slowed the connection, and for Rosa a relay did.

### Bug 4: "Edit area" locks in a name that it then refuses
**Input.** The area "Skye" has no patches. Anna opens "Edit area", changes its name to "Sky", and types a note under "Technique and condition". Rosa records the area's first patch. Anna presses "Save area".

**Right answer.** The name has to stay "Skye", but Anna can still save her note, since "anyone in the lab can correct an area's pigment and notes".

**What it did.** The name's field became read-only with "Sky" in it, above "This area has patches, so it keeps its name." Every save was refused for changing the name, and she couldn't change it back. She had to cancel, which dropped her note. Nothing wrong was saved.

### Bug 2 also closes a report of harm
Anna opens patch 2, follows a link, loses her signal, and presses Back. She presses "Report harm", and fills it in. Bruno rates that patch, and her signal returns. The dialog closed with no report sent, and a notice quoted her details.

### For the owner to decide
NOTES.md allows each of these, and each could hurt. The worst are first.

9. **A report can rule out less than its author was told.** Cleaning 1 has 10 minutes, and Anna's dialog says "This rules out Agar on this area for 10 min or longer". She sends it with no signal, Rosa corrects the cleaning to 12, and the signal returns. The report is saved at 12 min with no warning, and Agar for 10 min stays "Approved". Unlike a patch or a correction, a report isn't refused when what was shown has changed.
10. **Harm doesn't follow a recipe to a second name.** "Agar 3.5%" and "Agar 3,5%" are accepted as two methods, with the same recipe. Harm stands on the first at 10 min. The second's evidence for that area says "No harm has been reported", and it's signed off for 10 min. The app itself says "Add a new one instead" to whoever tries to correct a method that has been tried.
11. **A patch can be filed for good under an area that its recorder didn't choose.** Rosa is recording the first patch on "Veil" when Anna renames that area "Sky". The patch is saved under "Sky" with no warning, and the name can then never be changed.
12. **One opinion blocks the duration that everyone agrees on.** Both inspectors call 5 min unchanged and 10 min clean enough. Bruno alone calls a patch of 2 min clean enough. The finding becomes 2 min, and the head conservator's sign-off of 10 min is refused.
13. **On a phone, a dialog can cover "Take it off now".** At 390 by 700, Rosa had "Record a patch" open, with Agar chosen, when harm halted her running cleaning. Only the red bar's edge showed. The bar could be read when a due time passed, since the dialog was shorter then.
14. **A restorer can pass for a colleague.** Once the first head conservator has put in their own name, Rosa can call herself "Head conservator". She can also be "Аnna", with a Cyrillic А. Screens show only a person's present name, even on their old records.
15. **Withdrawing a report to reword it frees the photographs of the harm.** In between, whoever added one can remove it, and no record is kept.

### What else was tried, with no bug found
- **Late reports, on evidence that was reached by a link:** 200 generated runs of links, Back, Forward, reloads, hidden tabs and lost or slow connections. Also a session's end with no reload, and a proxy that answered 200, 401, 403, 404, 429, 502 or 503 in the server's place. The report stayed late every time.
- **Accounts:** two heads who demoted each other at once, 40 times, always left one. An invitation's link stopped working once it was sent again, and a leaver's reset link did too. A new password ended the other session, and a leaver's open screen was hidden within 3 seconds. ADMIN_EMAIL neither brought back a disabled head nor promoted a restorer.
- **Mail,** through a stand-in relay: an invitation that was made while the relay was down went out after a restart. Its link was right with or without a final slash in SITE_URL.
- **Uploads:** a report was saved at once while seven photographs were being sent. A HEIC file's refusal, and uploads that a killed server cut off, were reported even after leaving the patch's screen.
- **Screens:** from 320 to 1,280 pixels wide, the red bar cleared the header, and no cell of the cleanings' table was cut off. The grid of ratings drew all of 63 patches. Markup in names, dates as old as the year 1, and a method that was removed and added again under an open dialog did no harm. A name with 60 letters and no space makes a phone scroll sideways.

A real phone and a real mail relay weren't tried. Nor was a backup, since this copy of Stet lacks the part that `stet deploy docker` needs to write out/backup.
