# Reviews

## 2027-01-09, of a7a9426

Two bugs, both in the page. Each was seen in a scene, and in Chromium against the built server.

In every case here, Mantle has patches 1, 2 and 3 of Agar, at 5, 10 and 20 min, and Agar is signed off for 10 min. Rosa is a restorer, and Anna and Bruno are conservators.

### Bug 1: "Checked, no harm" can clear a new report without stopping for it to be read
**Input.** Cleaning 1 is finished with 10 minutes, and Bruno reports harm on patch 2. Anna opens the cleaning from her round, reads that report, and goes to look at the wall. Her screen stays open, and one of these happens:
- Bruno withdraws his report, since he named the wrong patch.
- A colleague records "Checked, no harm" on cleaning 1.
- Before she goes, she follows the link to Mantle, loses her signal, and presses Back, which shows the cleaning with that one report. The signal returns after the next step.

Bruno then reports harm on patch 1. Anna comes back, and presses "Checked, no harm" once.

**Right answer.** The press is stopped, and the cleaning still needs checking. NOTES.md says of the reports that recall a cleaning: "If those change while the screen is open, the next press is stopped, so that they're read." It is stopped if none of the three happens.

**What it did.** All three times, the first press saved a check that covers the new report. That report had been drawn, but with no mark or warning. The cleaning lost "Needs checking" and left every conservator's round, and a check can't be taken back.

A reload after the new report does the same. NOTES.md only says of a sign-off that a reload doesn't open the screen afresh, so that one is for the owner to decide.

### Bug 2: after Back with no signal, a colleague's correction closes the dialog
**Input.** Cleaning 1 is finished with 45 minutes. Rosa opens it, follows the link to Mantle, loses her signal, and presses Back. She presses "Correct the minutes", and types 10 and "Saved late". The head conservator corrects it to 12. Rosa presses "Save correction", and her signal returns.

**Right answer.** It's refused, "what was typed stays, the dialog shows the new figure, and it can then be saved again", as the ticket's case 7 and NOTES.md have it.

**What it did.** It was refused, but the dialog closed, so she has to open it and type both again. A notice quoted her two fields as one: “10 Saved late”. The dialog also closes if she hasn't yet pressed Save. Nothing wrong was saved.

### For the owner to decide
README.md or NOTES.md names or allows each of these, and each could hurt. The worst are first.
1. **Harm on a cleaning that was saved late halts nothing, and blocks its correction.** Cleaning 1 really had 10 minutes, and was saved as 45, which is the ticket's own story. Anna reports harm on it. Agar for 10 min stays "Approved", Rosa can start another cleaning, and even the head conservator's correction to 10 is refused. The ticket makes no such exception. This is the open question in NOTES.md.
2. **A restorer can end the recall of their own cleaning, and keep harm from being reported on it.** Rosa corrects a cleaning that needs checking from 50 to 0. It no longer needs checking, and Anna's report on it is refused with "That cleaning wasn't applied." Only Rosa or a head conservator can put that right.
3. **A check outlasts any correction upwards.** A cleaning that was checked at 45 min and then corrected to 450 doesn't need checking again, unless another report now reaches it.
4. **A patch's wrong minutes stay in its report.** A patch of 10 minutes is recorded as 100, harm is reported on it, and it's struck out. Agar for 10 min stays "Approved" until someone records the patch again and reports again.
5. **Harm can't be reported on a running cleaning.** A conservator who sees the paint lifting is told "Finish it first", and has to give its minutes before the others are warned.
6. **With no signal, one press on a link takes "Take it off now" away.** From Mantle's screen, "Areas" leads to "The server can't be reached", where a running cleaning's due time passes with no warning. Back brings the list back. Also, a running cleaning's own screen never says "Not confirmed". Three minutes after a halt that it hadn't heard of, it only said that it couldn't be brought up to date.
7. **A leaver's mistake is for good.** Bruno reports harm on a cleaning that was saved as 1 minute in place of 10, and leaves. Every duration of Agar is then ruled out on Mantle, and nobody else can withdraw the report or correct the minutes.
8. **An approval outlasts what it rested on.** Rosa changes Mantle's pigment from azurite to gilding, and the treatment stays "Approved", with no caution and no record. If its only favorable rating is changed to "Unchanged", it gets a caution, but cleanings still start under it.

### What else was tried, with no bug found
- **Late reports and the sign-off:** a reload, a slow reload, leaving the site and coming Back, a hidden tab, a link with no signal, a session's end, and a server that was down for 7 minutes. The report stayed late every time.
- **"Approved"** gave way to "Not confirmed" 56 seconds after the signal was cut.
- **Strangers and leavers:** their calls, and a stranger's drawn screens and photographs, were refused. So were inviting an address that's in use, and withdrawing an invitation that had been accepted.
- **Repeats and races:** 16 corrections at once and 16 starts at one place each saved one. A report that was sent again after a restart was filed once. A second Enter didn't get a refused correction through.
- **Odd input:** minutes such as "10,5", "1e1" and "1:30", the extreme integers as numbers, invisible reasons, methods' names that differ in their spaces or in how an accent is typed, and empty, SVG and oversized photographs.
- **Size:** with 300 patches, 6 inspectors, 42 reports and 1,200 cleanings in one area, no query that was timed took over 0.1 s.

A real phone, a real mail relay and a restored backup weren't tried.
