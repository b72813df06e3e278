# Which Field Dries First

A farm's field readiness board. After a rain, scouts report fields as too wet or fit for machinery. The board learns from earlier rains which fields dry before which, marks the unchecked ones as probably fit or probably wet, and suggests the visit that would settle the most. Managers record rains, on the whole farm or just some fields, and send crews from it. When a crew finishes, that counts as a fit check of its field, unless the field was rained on or found too wet while the crew was out.

Order lists each field below all that dry before it. What's been learned can run in a circle, as in A before B before C before A. No list could keep all of those pairs, so a pair on a circle may be out of order, and no other is.

    ADMIN_NAME=Pat ADMIN_EMAIL=you@example.com ADMIN_PASSWORD=a-long-password stet run --watch

Open http://127.0.0.1:8081 and sign in. **Try a sample farm** shows the board after a rain that missed two fields, with four more behind it. For your own farm, set the time zone in the account menu (it starts as Chicago's), add your fields and crews, and invite people. Nobody can join uninvited, and `stet run` prints the mail that it would send. It needs Node 22.15 or later.

NOTES.md has the rules. REVIEWS.md says what the reviews tried and found.

## What's proved
`stet prove` shows all of this for any saved fields, rains and reports. It's all about the server, and the page is only tested. src/board_spec.stet has the exact terms.

A rain can miss some fields, so each field has its own latest rain.

**Which reports count**
- A report counts by when its check was made, and never by when it was entered. It counts for nothing if it's withdrawn or its field is retired.
- A trip's check also counts for nothing if, from the sending to the press, both included, a rain stopped on its field or a report that isn't withdrawn found that field too wet.
- A field's history has every report that hasn't been withdrawn, and offers to withdraw any that you made.

**The drying order**
- One field is said to dry before another exactly when same-day reports show that after two earlier rains, and never the reverse. A rain is an earlier one once another has fallen on either field.
- Two checks only teach or undo that order if they follow the same rain, each going by the rains on its own field.
- A check that was made while rain fell on its field neither teaches nor undoes it. A rain with no hours counts as having fallen for 12.

**A field's status**
- The board has every field that isn't retired, and names the rain that ended last, whichever was entered last.
- A field that has been checked since its latest rain shows what its last check found.
- Any other goes by signs. It has a fit sign if a field that dries after it is fit, and a wet sign if one that dries before it was found too wet today. A sign only counts if the faster field's latest rain also fell on the slower.
- It's probably fit if it has only fit signs, and probably wet if it has only wet ones. Otherwise it's unknown.
- A check from before its field's latest rain never makes a field fit or counts as a sign, however late it's entered. It can still teach the order, and so change which fields are probably fit.
- No field is probably fit unless its latest rain also fell on one that dries after it, which has been found fit since.
- The board, the drying order, a field's page and Crews are all sent that same status.

**Reporting a check or recording a rain**
- A typed time is read in the farm's zone. If the clocks showed it twice, a check gets the first. A rain gets the second, or now if that's still to come. A correction that doesn't change a rain's time leaves it as it was.
- "Just now" is saved at the moment that the page gives, however late it arrives, or now if that's in the future.
- A report with a typed time is accepted if that time has come and its field isn't retired. For "Just now", its form also has to have known of the field's latest rain, or it's refused.
- A new or corrected rain misses exactly the fields that the page lists as missed.
- Recording, correcting or deleting a rain never makes a field fit or probably fit that was neither, unless the page says that the manager agreed to that field.

**Crews**
- A manager's order to send a crew is accepted exactly when the crew is free, the field is fit or probably fit, and its status is the one that the manager saw.
- A crew that's out is flagged exactly when its field isn't fit or probably fit.
- A manager can end a trip exactly when it's under way. Finished then adds one fit report of its field, in that manager's name, and changes no other. Call back, or a press for a trip that has already ended, changes no report.
- That report is dated when the page says that Finished was pressed, however late that arrives, if that time is between the crew's sending and now. It's never dated later, unless that time is before the crew was sent.
- The answer to Finished says whether the field was rained on or found too wet while the crew was out, and names the rain if it was both.
- No field is open to a crew on the strength of work by one that was sent before that field's latest rain stopped.

**What no change can break.** These are also checked on every save.
- A crew is only sent to a field that's fit or probably fit at that moment. Restarting a trip, or giving it another crew or field, counts as sending.
- A crew is never sent to a second field while it's out. Nor is it removed then, or its trip erased, except by clearing the sample farm.
- A trip has one check at most, even counting withdrawn ones, and has none if it was called back or is still under way.
- Only a manager or an admin changes the fields, rains, crews, trips or time zone.
- Nobody reports or offers to go in someone else's name, and no check or rain is dated in the future.
- A report is never reworded or erased, except by clearing the sample farm, and only its scout or a manager withdraws it. A farm that has any field, rain, report or crew can't become the sample.

**Where the proofs stop**
- They take the page's word. That it gives the right time, field, latest rain, missed fields and agreed fields is only tested, as is showing what it's sent.
- They don't show that a valid rain or correction is accepted, or that withdrawing a report, deleting a rain or retiring a field takes effect. Those are only tested. Nor do they show that the form for correcting a rain starts with the right time.
- They say nothing of a call that panics or runs out of memory. The sizes that were tried are below.
- They leave out a typed time that the clocks skipped, or that's in the year 0 or 9999.
- The rules for changes don't judge what was saved before those rules were made.
- They trust Stet's store, accounts and time zone data.

## What's checked on every save
These are tested, and not proved: the time zone exists, so does each report's and trip's field and each that a rain misses, only a manager sets someone else's name, no field's number is used twice, no field or crew is given a name that matches another's, and no two rains share an end.

## What's only tested
- The whole server agrees with plain lists of reports and rains, through generated reports, withdrawals, rains that miss some fields, corrected and deleted rains, trips that are finished or called back, retired fields, time zones and restarts (src/survey.tests).
- The suggested visit settles the most. Two tests compare it with trying every visit, on generated farms.
- The reason on each card, the drying order's counts, which fields a field's page compares it with, the order and wording of a field's history, and the rain logs.
- Order lists each field below all that dry before it, apart from circles, on generated farms of seven fields (src/order.tests).
- Which crew a field's card and history name, and that withdrawing its check leaves the trip finished and the crew free. A check that doesn't count is marked so in the history, is in no rain's log and ends no errand (src/finished_trips.tests and src/trip_checks.tests).
- Areas, ticking them or "No area", and what the screens say of the fields that a rain missed (src/rain_history.tests).
- Strangers and people who have left can't tell that there's a farm, and only admins give out roles.
- Scouts can't tell anyone's email address from any reply. The compiler also checks that only the managers' screen of people lists the accounts.
- The question before a rain is recorded, corrected or deleted names just the fields that it would open, with what each would become, and is asked again if there are more by then.
- When a rain is accepted or refused, who is on the way to a field, and that a field isn't retired with a crew in it.
- A farm that was saved with two matching names still opens, and each of the pair can be reported, edited and renamed.
- A farm that was saved before rains could miss a field opens with the same statuses and order. Trips that had already finished on a saved farm give no check.
- The page dates "Just now" when it was said, and Finished when it was pressed, by the server's clock, through lost signal, slow requests, a server that's down and a device whose clock is fast or slow. A page that has never heard the server's time goes by the device's.
- A rain's "Just now" is its first press, whatever turned that away, and no dialog's late answer closes or alters one that was opened later (src/just_now.tests and src/late_answers.tests).
- The page's screens and links, with stale screens, races, lost replies and a restart.
- test/board_matches_model.py gives the built server 150 fields, 100 rains and 20,000 reports. The board took about 30 ms. It then adds 12,000 reports of two fields on one day, and the board still has to answer within two seconds. Next it corrects two rains, and checks which fields that opens. Last, it has 100 rains each miss some areas, records and deletes one more, sends crews and ends their trips, and compares the board with its own model.
- test/time_and_memory.py gives it 600 fields, 60 rains and 72,000 reports. It then records, corrects and deletes a rain, and asks for the board, Order and a field's page. Each request has five seconds, and none took over 0.2. A test on generated farms limits a board's memory for each report and each pair of fields.
- The largest farm that was tried, by hand with that script, had 1,500 fields, 100 rains and 300,000 reports. The longest history was 600 fields, 300 rains and 360,000 reports. No request on either took over 1.2 seconds.

Run them all with `stet test --scripts`.

## What it doesn't do
It takes a scout's word for when a check was made, and knows of no rain until a manager records it. It takes a crew to have finished when Finished is pressed, so if that's only after a later rain, the work counts for nothing, even toward the order. It doesn't message a crew, and needs a signal to save a report. A link that's pressed with no signal is followed once there is one, even if a form has been opened meanwhile. A rain with no hours counts as 12, so a longer rain needs its hours, or a check made early in it can still undo the order. Nothing limits how many reports a scout can send.

A rain either fell on a field or missed it, and has one time for all of them. The board doesn't weigh how much fell, or an earlier shower that only one field had. So a field that's still soaked from its own shower can seem slow after the next rain that they share, or be called probably fit too soon.

Names match if they differ only in case, in how an accent was typed, or in the kind and amount of their white space. Other look-alikes are left alone, such as the letter O for a zero, a letter from another alphabet or a zero-width space.

## The code
- src/rain_history.stet finds each field's latest rain, src/drying.stet learns the order, src/readiness.stet gives each field its status, and src/advice.stet ranks the visits. They're plain functions, which src/survey.stet feeds from the store. src/trip_checks.stet says which trips' checks it leaves out.
- src/board_spec.stet says what the board has to show, and src/survey_proofs.stet proves that it does.
- src/state.stet has what's saved, and src/rules.stet what every change has to keep. After changing a saved type, run `stet accept`. No table is private, since everyone on the farm may see every row.
- The other files in src/ export what the screens in site/src/ call.

The page uses Stet's look, data tables, dialogs, toasts, menus, combobox and icons. It leaves out extra/sortable, since a field's lane is worked out and mustn't be dragged, and widgets/relative_time, since what matters about a check is its day at the farm. A rain's fields are plain checkboxes. The combobox's MultiSelect would fill a phone with chips and hide the unticked fields, which are the ones that count as missed, and extra/tree_view selects only one row.

## Putting it online
Stet's pages are experimental. Back up before upgrading, since an earlier release may refuse the data that this one saves.

For a hosting service, run `stet release --verify --target x86_64-linux-gnu` and then `stet deploy docker`, which adds a Dockerfile and out/backup. Ship everything in out/, and give it these settings. `stet doc DEPLOY BACKUPS` has the rest.
- HOST=0.0.0.0 serves other machines, and PORT is 8080 by default. HOSTS lists the names that people call it by, separated by commas, such as notes.example.com or a router's nas.lan or nas.fritz.box. The server refuses any other, apart from an address or a local name such as localhost.
- STET_BEHIND_PROXY=https says that a proxy in front of it handles TLS. With no proxy, as on a local network, set it to `none`. Passwords and cookies then travel unencrypted.
- DATA is the folder that it saves in, which has to be on a disk that lasts. After the first start, set DATA_THERE=1, so that it won't start empty if that disk is missing. Back it up with `out/backup --from FOLDER --to NEW_FOLDER`, and never with cp.
- ADMIN_EMAIL and ADMIN_PASSWORD add an admin, and ADMIN_NAME names them. Use an address that's yours, since its mail can reset the password. If no admin can sign in, a new address adds another. Admins can demote or disable each other.
- SMTP is the mail relay's HOST:PORT, and SMTP_LOGIN is user:password@HOST if it needs a login. MAIL_FROM is the sender's address, and SITE_URL is where a mail's links lead.
