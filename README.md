# Which Field Dries First

This is a web app that shows a farm which of its fields can carry machinery after a rain. Scouts report fields as too wet or fit. The board learns from earlier rains which fields dry before which, marks the unchecked ones as probably fit or probably wet, and suggests the visit that would settle the most. Managers record each rain, on the whole farm or on some fields, and send crews from the board.

## Try it
You need Stet, and Node 22.15 or later. Start the server in this folder. It saves the farm in data/.

    ADMIN_NAME=Pat ADMIN_EMAIL=pat@example.com ADMIN_PASSWORD=a-long-password stet run

1. **Sign in.** Open http://127.0.0.1:8080, and sign in as Pat with that email address and password.
2. **Add a field and a crew.** Under Fields, press Add fields, enter Ridge and 80 acres, and press Add field and then Done. Under Crews, enter Planter 1 and press Add crew.
3. **Invite a scout.** Choose People in the account menu at the top right, enter Sam and sam@example.com, and press Invite. The server prints the mail in your terminal. Open its link in a private window, so that Pat stays signed in. Set a password there, and sign in as Sam.
4. **Record a rain.** As Pat, go to Board, press Record a rain, and press Save rain. Ridge is listed under Unknown.
5. **Report a field.** As Sam, press Report on Ridge's card, choose Fit for machinery, and press Save report. Ridge moves to Fit on both boards.
6. **Send a crew.** As Pat, press Send crew on Ridge's card, choose Planter 1 and a job, and press Send crew. The board shows Planter 1 at Ridge until you press Finished, which counts as another fit check, or Call back.

The board infers nothing until its third rain. To see it do so now, press **Try a sample farm** before step 2, and clear the sample afterward. For a real farm, first set the time zone in the account menu, since it starts as Chicago's.

`stet run --watch` is for editing the code. It serves the page on port 8081, so change 8080 to 8081 in any link that it prints.

To try a screen without starting a server, give `stet eval` a line. It runs on an empty farm with the tests' settings, and this one saves a picture in tmp/screenshots.

    stet eval src/main.stet 'tab = signed_in("admin").open_tab("/"); tab.click("Try a sample farm"); tab.screenshot("board")'

`invited("bo").0` is a scout, and `invited("meg", :manager).0` is a manager. `stet doc WEB.trying` has more, but use those in place of its `joined`, since nobody joins without an invitation.

## What's proved
`stet prove` shows that the server does the following, for any saved fields, rains and reports. src/board_spec.stet has the exact terms, and NOTES.md has the rules in full.

- **The drying order.** One field is said to dry before another exactly when same-day reports show that after two earlier rains, and never the reverse. Two checks neither teach nor undo that if they follow different rains, or if either was made while rain fell on its field.
- **A field's status.** The board has every field that isn't retired. One that has been checked since its latest rain shows what its last check found. Any other is probably fit if a slower field is fit, probably wet if a faster one was too wet today, and unknown if it has both signs or neither. A sign counts only if the faster field's latest rain also fell on the slower. The board, Order, a field's page and Crews are all sent that same status.
- **Which reports count.** A report counts by when its check was made, so one from before its field's latest rain never makes a field fit, however late it's entered. It counts for nothing if it's withdrawn or its field is retired. Nor does a trip's check, if its field was rained on or found too wet while the crew was out.
- **Reports and rains.** Each is dated by the time that the page gives, and never in the future. A report of a farmed field is accepted if its typed time has come. Outside the sample farm, no report is reworded or erased. A field's history has every report that hasn't been withdrawn.
- **Opening fields.** Recording, correcting or deleting a rain never makes a field fit or probably fit that was neither, unless the page says that the manager agreed to that field.
- **Crews.** A crew is sent exactly when it's free and the field is fit or probably fit, with the status that the manager saw. It's never in two fields at once, and while it's out, it's flagged exactly when its field isn't fit or probably fit. Call back adds no check. Finished adds one fit check, which is dated by the press if that's between the sending and now.
- **Who may change what.** Only a manager or an admin changes the fields, rains, crews, trips or time zone. Nobody reports in someone else's name, and only its scout or a manager withdraws a report.

The proofs take the page's word for times, fields and agreement, and they trust Stet's store, accounts and time zone data. They say nothing of a call that panics or runs out of memory, or of a typed time that the clocks skipped or that's in the year 0 or 9999. The rules for changes don't judge what was saved before those rules were made.

## What's only tested
`stet test --scripts` runs all of the tests.

- The whole page is only tested. That includes how it dates "Just now" and Finished through lost signal or a wrong clock, and that its question before a rain names the right fields.
- It's only tested that a valid rain or correction is accepted, and that withdrawing a report, deleting a rain or retiring a field takes effect. src/survey.tests compares the whole server with a plain model through generated actions like those.
- The suggested visit, how the Order screen sorts the fields, the reasons on the cards, the rains' logs and who is on the way to a field are only tested.
- Tests show that strangers can't tell that there's a farm, that scouts can't tell anyone's email address, and that farms from earlier releases still open.
- The other rules in src/rules.stet, such as that no two fields are given matching names, are tested and checked on every save.
- Two scripts run the built server. test/board_matches_model.py compares a 150-field farm with a model. test/time_and_memory.py has 600 fields and 72,000 reports, and no request there took over 0.2 seconds. Run by hand with 1,500 fields and 300,000 reports, none took over 1.2.
- test/trying_the_app.py checks that `stet eval` can try the app as its admin, or as someone invited in any role.

## Limits
**What it knows**
- It takes a scout's word for when a check was made, and knows of no rain until a manager records it.
- A rain either fell on a field or missed it, and has one time for all of them. The board doesn't weigh how much fell, so a field that's still soaked from its own shower can seem slow after the next rain, or be called probably fit too soon.
- One storm that's recorded as two rains can hide a reversal, since checks that follow different rains aren't compared.
- A wet check at dawn and a slower field's fit one that evening count as a reversal, and undo that pair.
- A rain with blank hours counts as 12. If it fell for longer, a check made early in it can undo a pair. If it was shorter, a real reversal can be set aside, which brings a pair back.
- What's learned can run in a circle, as in A before B before C before A. No list could keep all of those pairs, so the Order screen may show one of them the wrong way round.

**Crews and signal**
- It doesn't message a crew, and takes one to have finished when Finished is pressed. If that's only after a later rain, the work counts for nothing. A failed press of Finished dates the next one on that screen, however old it is.
- It needs a signal to save a report. A link that's pressed with no signal is followed once there is one, even if a form has been opened meanwhile.

**People and names**
- A disabled admin's invitations still work, and a manager can let a disabled scout back in. Two people can share a name.
- Two fields' or crews' names match if they differ only in case, in how an accent was typed, or in the kind and amount of their white space. Other look-alikes are accepted, such as the letter O for a zero.

**Screens and size**
- Searching Recent trips or Fields misses some words that the rows show.
- A long link in a field's notes runs off a phone's screen.
- Nothing limits how many reports a scout can send, and some hundreds of thousands of reports of one field can take the board down.

## The code
- src/rain_history.stet finds the latest rains, src/drying.stet learns the order, src/readiness.stet gives each field its status, and src/advice.stet ranks the visits. They're plain functions, which src/survey.stet feeds from the store. src/trip_checks.stet says which trips' checks it leaves out.
- src/board_spec.stet says what the board has to show, and src/survey_proofs.stet proves that it does.
- src/state.stet has what's saved, and src/rules.stet has what every change has to keep. After changing a saved type, run `stet accept`. No table is private, since everyone on the farm may see every row.
- src/routes.stet lists the files whose exports the screens in site/src/ call. One of them, src/rains.stet, has src/rain_entry.stet validate a rain and src/openings.stet find the fields that it would open.
- Each .tests file in src/ covers one module or one subject, and src/testing/ has the farms and helpers that they share.

The page uses Stet's look, data tables, dialogs, toasts, menus, combobox and icons. It leaves out extra/sortable, since a field's lane is worked out and mustn't be dragged, and widgets/relative_time, since what matters about a check is its day at the farm. A rain's fields are plain checkboxes. The combobox's MultiSelect would fill a phone with chips and hide the unticked fields, which are the ones that count as missed, and extra/tree_view selects only one row.

## Putting it online
Stet's pages are experimental. Back up before upgrading, since an earlier release may refuse the data that this one saves.

For a hosting service, run `stet release --verify --target x86_64-linux-gnu` and then `stet deploy docker`, which adds a Dockerfile and out/backup. Ship everything in out/, and give it these settings. `stet doc DEPLOY BACKUPS` has the rest.
- HOST=0.0.0.0 serves other machines, and PORT is 8080 by default. HOSTS lists the names that people call it by, separated by commas, such as notes.example.com or a router's nas.lan or nas.fritz.box. The server refuses any other, apart from an address or a local name such as localhost.
- STET_BEHIND_PROXY=https says that a proxy in front of it handles TLS. With no proxy, as on a local network, set it to `none`. Passwords and cookies then travel unencrypted.
- DATA is the folder that it saves in, which has to be on a disk that lasts. After the first start, set DATA_THERE=1, so that it won't start empty if that disk is missing. Back it up with `out/backup --from FOLDER --to NEW_FOLDER`, and never with cp.
- ADMIN_EMAIL and ADMIN_PASSWORD add an admin, and ADMIN_NAME names them. Use an address that's yours, since its mail can reset the password. If no admin can sign in, a new address adds another. Admins can demote or disable each other.
- SMTP is the mail relay's HOST:PORT, and SMTP_LOGIN is user:password@HOST if it needs a login. MAIL_FROM is the sender's address, and SITE_URL is where a mail's links lead.
