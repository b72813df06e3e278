# Which Field Dries First

A farm's field readiness board. After a rain, scouts report fields as too wet or fit for machinery. The board learns from earlier rains which fields dry before which, marks the unchecked ones as probably fit or probably wet, and suggests the visit that would settle the most. Managers record rains and send crews from it.

    ADMIN_NAME=Pat ADMIN_EMAIL=you@example.com ADMIN_PASSWORD=a-long-password stet run --watch

Open http://127.0.0.1:8081 and sign in. **Try a sample farm** shows the board with four rains behind it. For your own farm, set the time zone in the account menu (it starts as Chicago's), add your fields and crews, and invite people. Nobody can join uninvited, and `stet run` prints the mail that it would send. It needs Node 22.15 or later.

NOTES.md has the rules, and the questions that the spec left open.

## What's proved
`stet prove` shows these for any checks, in any order:
- One field is said to dry before another exactly when it did so after two different rains, neither of them the latest, and never the reverse. Sorting checks into days and rains is only tested.
- A field that has been checked since the latest rain shows what its last check found. Any other is probably fit or probably wet exactly when its signs all point that way.
- No field is fit or probably fit unless it, or one that dries after it, was found fit after the latest rain. Nor is one whose last check since then found it wet.

Finding the latest rain, reading a typed time, and turning saved reports into those checks are only tested.

It shows these for every mutation:
- A crew is only sent to a field that the board has as fit or probably fit at that moment.
- Only a manager or an admin changes the fields, rains, crews, trips or time zone.
- Nobody reports in someone else's name, and no check or rain is dated in the future.
- A report is never reworded or erased, except by clearing the sample farm. A farm that has any field, rain, report or crew can't become the sample.

## What's only tested
- The suggested visit settles the most. A test compares it with trying every visit, on generated farms.
- A crew is never in two fields at once, and only its scout or a manager withdraws a report. These are also checked on every save.
- Strangers and people who have left see nothing, and scouts see no email addresses.
- All that the page shows, with stale screens, races, lost replies and a restart.
- test/large_farm.py gives the built server 150 fields, 100 rains and 20,000 reports. The board took about 25 ms.

Run them all with `stet test --scripts`.

## What it doesn't do
It takes a scout's word for when a check was made, and knows of no rain until a manager records it. It doesn't message a crew, and needs a signal to save a report. A rain covers the whole farm.

## The code
- src/drying.stet learns the order, src/readiness.stet gives each field its status, and src/advice.stet ranks the visits. They're plain functions, which src/survey.stet feeds from the store.
- src/state.stet has what's saved, and src/rules.stet what every change has to keep. After changing a saved type, run `stet accept`. No table is private, since everyone on the farm may see every row.
- The other files in src/ export what the screens in site/src/ call.

The page uses Stet's look, data tables, dialogs, toasts, menus, combobox and icons. It leaves out extra/sortable, since a field's lane is worked out and mustn't be dragged, and widgets/relative_time, since what matters about a check is its day at the farm.

## Putting it online
Stet's pages are experimental.

For a hosting service, run `stet release --verify --target x86_64-linux-gnu` and then `stet deploy docker`, which adds a Dockerfile and out/backup. Ship everything in out/, and give it these settings. `stet doc DEPLOY BACKUPS` has the rest.
- HOST=0.0.0.0 serves other machines, and PORT is 8080 by default. HOSTS lists the names that people call it by, separated by commas, such as notes.example.com or a router's nas.lan or nas.fritz.box. The server refuses any other, apart from an address or a local name such as localhost.
- STET_BEHIND_PROXY=https says that a proxy in front of it handles TLS. With no proxy, as on a local network, set it to `none`. Passwords and cookies then travel unencrypted.
- DATA is the folder that it saves in, which has to be on a disk that lasts. After the first start, set DATA_THERE=1, so that it won't start empty if that disk is missing. Back it up with `out/backup --from FOLDER --to NEW_FOLDER`, and never with cp.
- ADMIN_EMAIL and ADMIN_PASSWORD add an admin, and ADMIN_NAME names them. Use an address that's yours, since its mail can reset the password. If no admin can sign in, a new address adds another. Admins can demote or disable each other.
- SMTP is the mail relay's HOST:PORT, and SMTP_LOGIN is user:password@HOST if it needs a login. MAIL_FROM is the sender's address, and SITE_URL is where a mail's links lead.
