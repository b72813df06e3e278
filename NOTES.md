# Notes

## Open questions about the spec
Each has the answer that the app goes by today.

1. **Does "twice" mean two days or two rains?** Two rains. One slow week isn't a pattern.
2. **Does the latest rain teach anything?** It can't be one of the two, since the spec says "earlier rains". But a reversal counts at once, since it also says "never".
3. **If A dries before B, and B before C, does A dry before C?** Only once A has itself done so twice.
4. **Do only today's checks mark other fields?** A wet check does so only on its own day, since the ground keeps drying. A fit one does so until the next rain.
5. **Does an old wet report outrank a fresh inference?** Yes, since the spec says "always". The board shows its age, and asks for another look.
6. **Is it a reversal if B is fit on Monday and A is wet on Tuesday?** No. Only same-day reports are compared.
7. **What does a visit settle, before anyone knows what it will find?** The fields that it settles either way. Ties go to the visit that could settle more, and then to the larger field.
8. **May a manager send a crew to a field that isn't fit or probably fit?** No. One who knows better reports the field first.

## Rules that must always hold

### Who may do what
- Nobody sees anything of the farm until they've been invited and have signed in.
- A **scout** sees the whole farm, reports fields, and withdraws their own reports.
- A **manager** also records rains, sends crews, keeps the lists of fields and crews, withdraws anyone's report and invites scouts.
- An **admin** also gives out roles.
- Only managers and admins see people's email addresses.

### The board
- One field is said to dry before another only after doing so after two earlier rains, and never the reverse.
- A scout's report since the latest rain always outranks an inference.
- A check made before the latest rain marks no field fit or probably fit, however late the check or the rain is entered.
- A field with signs both ways is never called probably fit.

### What's saved
- Nobody reports in someone else's name.
- No check or rain is dated in the future.
- A report is never reworded or erased. A mistaken one is withdrawn, and stays in the field's history.
- A crew is only sent to a field that's fit or probably fit at that moment.
- A crew is never in two fields at once.
