# Reviews

## 2027-01-08: independent review
I read the spec, the claims and the code, and then tried the built server and the page: lost signal and slow requests, stale screens, restarts, the years 0 and 9999, the nights that the clocks change, odd names and zones, managers acting on admins' invitations, the keyboard, 2,000 random steps in Chromium, a farm of 600 fields, and 100,000 reports on one day.

### Bugs, all fixed
1. **A check from before a rain could mark fields fit.** A scout with no signal said "Fit, just now" at 3:00 and got through at 3:12. A shower stopped at 3:10. The field should have been unknown, but it was fit, and three more were probably fit. A rain that was held up had the same fault, and turned a field reported too wet into a probably fit one.
2. **The Board tab didn't work.** It showed an error on every screen, and a keyboard couldn't reach it.
3. **Any scout could take the board down for everyone.** After 12,000 reports of two fields on one day, it ran out of memory on every request.
4. **A report of a sample field could mark a real field fit,** if it arrived after the sample was cleared and that field was added. It's refused now.
5. **A mistaken report couldn't be withdrawn once its field had 100 later ones,** though it still taught the order.

### For the owner to decide
I saw each of these, and left it as it is. The numbers are NOTES.md's questions. The owner has since decided them all, and NOTES.md has today's rules.
- **Old checks that are entered late can make a field probably fit (9).** With Home fit today, two late reports of Orchard from earlier rains moved Orchard from unknown to probably fit, so a crew could be sent. If the spec's "can't mark a field fit" covers that, late reports would have to wait for the next rain before they teach.
- **Mixed signs can turn into probably fit with no new check (10).** Ridge was wet and Creek fit, so Home was unknown. At midnight, or on retiring Ridge, Home became probably fit. It could stay unknown until someone looks.
- **A slip in correcting a rain gives no warning (11).** Moving the latest rain to the wrong year made four fields fit, from checks that came before it. The form could ask first.
- **A reversal across two days isn't one (6).** Slough was fit one day and Ridge still wet the next, and Ridge was still said to dry first. That follows the spec's "same-day", but it's strong evidence the other way.
- **A rain with no hours can teach a false reversal.** Slough was fit in the morning, and Ridge wet during that afternoon's rain, which undid their order. The hours could be required.
- **Within a minute, fit can beat wet (12).** A field showed "Fit" and "Too wet", both at 3:00, and stayed fit. Rounding every time to the minute would favor wet, but a scout couldn't then correct a wrong tap at once.
- **Names can look alike.** "North 40" is accepted with one space and with two, and the cards look the same.

### What the claims permit
- They start at a call's arguments, so a page that gives the wrong time or field meets them all. Bugs 1 and 4 were there.
- They say nothing of a call's time or memory (bug 3), or of the page (bug 2).
- None says that withdrawing a report, deleting a rain or retiring a field takes effect. src/survey.tests covers those.
- An empty or poor list of suggested visits would meet them. That's only tested.

## 2027-01-09: second independent review
I read the spec, the claims and the code. On the built server I tried strangers, eight callers sending a crew or ending its trip at once, a kill and restart, extreme dates for "Just now", times that the clocks skipped or repeated, odd names, and farms of 300 to 1,000 fields over many seasons. On the page I tried lost signal and lost replies, reloading with a form open, changes behind an open question, the tables' searches, a phone's width, and random steps in Chromium.

Below, "the ticket's farm" is the one in the cases of "Count a finished trip as a fit check". Ridge dries before Home, and both before Slough. Slough is fit, so the others are probably fit, and Planter 1 has been at Home since 9:00 AM on May 26.

### Bugs, worst first, of which only 4 is still open
1. **A big farm that scouts a lot can no longer record a rain, so its fields stay open to crews.**
   - Input: 600 fields and 20 weekly rains. Every field is reported on each of the two days after each rain, with about a quarter fit on the first and three quarters on the second, in much the same order each time. That's 24,000 reports. A manager then records the next rain.
   - Right: it's saved and the board starts over. The spec is for a large farm, and nothing states a limit.
   - Seen: it's refused with 413, "this needs more than a request's memory limit of 268435456 bytes: nothing was saved, so ask for less at once". It's the same after a restart, and for a rain on one field. Correcting a rain and asking to delete one fail too. The board went on showing 449 fields as fit or probably fit, and a crew could be sent.
   - It also happened with 300 fields all checked for four days after each of 65 rains, and with 200 of 600 checked on five days after each of 71. With 80 of 300 checked a day, 240 rains were fine.
2. **A Finished that's pressed again after a reload marks a field fit on work from before the rain.**
   - Input: on the ticket's farm, Meg presses Finished on the board at 11:00 with no signal, and is told to try again. A rain stops at 11:10 and is recorded. At 11:15 she has a signal, reloads the board, and presses Finished again. Looking at Rains and going Back does the same as the reload.
   - Right: the check is dated 11:00, and all three fields are unknown, as they are if she doesn't reload. NOTES.md says that the first press counts if it's pressed again on the same screen, and the spec that a check from before the rain can't mark a field fit.
   - Seen: the check is dated 11:15. Home is fit and Ridge probably fit, with no warning.
3. **A late answer to one report closes the form for the next field, and that report is lost.**
   - Input: on the ticket's farm, Sam saves "Fit" for Ridge from the board, and loses his signal before the reply comes. After a minute he presses Cancel. Five minutes later he opens Report on Home and chooses "Too wet". The signal then comes back.
   - Right: Home's form stays open with his answer, since he hasn't saved or cancelled it.
   - Seen: it closes by itself, and the page says "Your report on Ridge is saved" and "The change that this page was checking on was saved after all". Home has no report and stays probably fit. Nothing says that it was dropped, unless he had typed a note. If he had already pressed Save on Home, the form closes too, and a third notice says "That wasn't saved" without naming a field.
   - "Record a rain" does the same: a late answer to the first rain closes a second form.
4. **Searching Recent trips misses words that its rows show.**
   - Input: on the ticket's farm, Crews has the row "Today at 9:00 AM, Planter 1, Home, Planting, Probably fit, meg, Still out". Search for "Planting", "Still out" or "Today".
   - Right: that row is found.
   - Seen: "No results" for each. Also, a trip that's shown as sent on May 26 at 8:00 PM is found by "May 27", and not by "8:00 PM".

### For the owner to decide
I saw each of these. The first four are gaps that README.md or NOTES.md already names. The owner has since decided the first.
- **Finished opens a field after a rain or a wet report (NOTES.md 17).** Home was too wet at 10:00, a rain stopped at 10:30, and Finished at 11:00 made Home fit and Ridge probably fit. The board was warning about that very crew, and the press asked nothing. A press that failed on the board and is repeated on Crews does the same as bug 2. It could ask when the crew finished, if the field is no longer fit or probably fit.
- **A failed press of Finished counts however old it is.** One that never got through dated the next day's press as "yesterday at 11:00 AM". "Just now" asks for the time after 15 minutes, and this could too.
- **A second rain makes the board forget that one field is soaked.** A shower fell on Ridge alone, and Ridge was found too wet. After another rain on the whole farm that night, Slough was fit, and Ridge became probably fit. Inches play no part, so the second rain could be a sprinkle.
- **Blank hours cut both ways.** Slough was fit and Ridge too wet at 8:00 AM, which undid their order. Recording a rain that stopped at 6:00 PM, with no hours, brought the order back, and Ridge was probably fit the next day. And a wet check 15 hours before the end of a rain with no hours undid an order. The hours could be required.
- **An evening's Finished can undo the order.** Ridge was too wet at 6:00 AM and nobody went back. Finished at Home at 9:00 PM counted as Home drying first, which ends that pair for good unless a report is withdrawn. That follows the spec's "same-day", but crews often finish late.
- **Names can still look alike.** "North 40" was accepted again with a zero-width space in it, and with a Cyrillic "о". An area that's named "No area" gives the rain forms two boxes with that label.

### What the claims permit
- They say nothing of a call's memory (bug 1), or of the page (bugs 2 to 4). No claim says that a rain is ever accepted.
- A correction that leaves a rain's time alone is judged by the code that shows that time, so a slip there would meet the claim.
- None says that withdrawing a report, deleting a rain or retiring a field takes effect, as the first review found.

## 2027-01-09: third independent review
I read the spec and the code, and looked where the second review didn't. I didn't try its four bugs again, and the code hasn't changed since.
- **Running it:** README.md's first command on a fresh checkout, farms saved by three earlier releases, a page left open through each upgrade, a data file cut short or damaged, two servers on one folder, and changing ADMIN_EMAIL. I didn't try a backup or a full disk.
- **Accounts:** invitations that are repeated, promoted or disabled, and signing in again behind an open form.
- **The page:** forms opened with no signal, a page that has never heard the server's time, two managers correcting one rain, a rain that's recorded behind an open question, browsers in other time zones, mistyped years and amounts, and long text and 300-row tables on a phone.
- **Size:** the drying order of patchily scouted farms, 40 boards polling a farm of 300 fields and 40,000 reports, over 200 trips, and a flood of reports.

Below, "the taught farm" has Ridge, Home and Slough. Ridge dries before Home, and both before Slough.

### Bugs, worst first, of which only 3 and 4 are still open
1. **A rain whose form is opened with no signal is dated too late, so a field that's too wet can get a crew.**
   - Input: on the taught farm, Meg has the board open and loses her signal. At 11:00 she presses "Record a rain", leaves it at "Just now" and presses Save. She's told "This form hasn't finished loading. Please try again." Sam finds Ridge too wet at 11:08. At 11:12 she has a signal, and presses Save on the same form. Sam finds Home fit at 11:15.
   - Right: the rain stopped at 11:00, since NOTES.md says that "Just now" is when the manager first pressed Save. So Ridge is too wet, and no crew can go there. That's what happens if the signal is lost after the form has opened.
   - Seen: the rain is dated 11:12, with no warning, and Sam's wet check stops counting. Ridge is probably fit, and a crew was sent there. It's the same if the server is down when the form is opened.
2. **The drying order can list a field above one that it says dries first.**
   - Input: Ridge, Home, Creek, Pothole and Slough. After each of two rains, Ridge is fit and Home too wet on one day. The next day, Home is fit and the last three are too wet. Nobody checks Ridge again, since it's already fit. Then a third rain falls.
   - Right: Ridge is listed above Home. Ridge's own page says that it dries before Home, and nothing says that Home is the quicker.
   - Seen: Order lists Home first and Ridge second, though Home's own bar puts it in place 2.
   - It's common when scouts only check fields that are close to drying. On a generated farm of 60 such fields, after four rains, 40 of the 490 learned pairs were listed the wrong way round. One field was 51st, and dried before the 28th. The sample farm had none, nor did farms whose checks were picked at random. The board's statuses don't go by this list.
3. **With README.md's first command, an invitation's link opens a blank page.**
   - Input: on a fresh checkout, start it with `stet run --watch` as README.md says, sign in, invite a scout, and open the link in the mail that's printed.
   - Right: it opens "Choose a password". That's the only way for anyone but the admin to join.
   - Seen: the link is to port 8080, where the page stays blank, with no message. It works if the port is changed by hand to 8081, and under `stet run` without `--watch`.
4. **A link in a note makes a field's page wider than a phone.**
   - Input: put a 94-character map link in a field's notes and in a report's note, and open that field's page 390 pixels wide.
   - Right: the link wraps, as it does on the field's card.
   - Seen: the page is 277 pixels too wide, and scrolls sideways.

### For the owner to decide
I saw each of these. The first three are gaps that README.md already names.
- **One scout can still take the board down for everyone.** A script that was signed in as a scout sent 800,000 reports of one field in four minutes. The board, Order, Crews and the fields' pages then said only "Something went wrong", even after a restart, and no rain could be recorded. Withdraw and Retire are on a field's page, so no screen can undo it. That field's history had already failed at 400,000. A limit on each scout's reports would stop it.
- **One storm that's recorded area by area hides a reversal.** On the taught farm, it was recorded as stopping at 5:00 PM on Ridge, and at 5:30 on the other two. The next morning Slough was fit, which said nothing of Ridge. Ridge was too wet, and their order still stood. After the next rain, Slough was fit and Ridge probably fit. Nothing warns of this, and two rains can't share a time. The form could suggest adding the fields to the first rain.
- **A page that has never heard the server's time can leave a field fit.** It had loaded in a hidden tab, and was first looked at with no signal. On a phone ten minutes fast, a fit check at 3:00 was dated 3:08, after a rain that stopped at 3:05. On one ten minutes slow, a wet check at 3:00 was dated 2:50, behind a fit one at 2:55. The form could ask for the time until it has heard the server's.
- **A disabled admin's invitations still work.** Ann invited a second address as an admin, and was then disabled. That link still made an admin. People lists the invitation, but not who sent it.
- **A manager can let back in a scout whom an admin has disabled.** NOTES.md says only that managers invite scouts.
- **Two people can have the same name, and no screen changes one once they've joined.** A manager invited a scout as "Pat", whose reports then read just as the admin's do.
- **Searching Fields for "Retired" finds nothing,** though rows show that word. It's like the second review's bug 4, and there's no other way to list retired fields alone.
