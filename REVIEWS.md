# Reviews

## 2027-01-08: independent review
I read the spec, the claims and the code, and then tried the built server and the page: lost signal and slow requests, stale screens, restarts, the years 0 and 9999, the nights that the clocks change, odd names and zones, managers acting on admins' invitations, the keyboard, 2,000 random steps in Chromium, a farm of 600 fields, and 100,000 reports on one day.

### Bugs, all fixed
1. **A check from before a rain could mark fields fit.** A scout with no signal said "Fit, just now" at 3:00 and got through at 3:12. A shower stopped at 3:10. The field should have been unknown, but it was fit, and three more were probably fit. A rain that was held up had the same fault, and turned a field reported too wet into a probably fit one.
2. **The Board tab didn't work.** It showed an error on every screen, and a keyboard couldn't reach it.
3. **Any scout could take the board down for everyone.** After 12,000 reports of two fields on one day, it ran out of memory on every request.
4. **A report of a sample field could mark a real field fit,** if it arrived after the sample was cleared and that field was added. It's refused now.
5. **A mistaken report couldn't be withdrawn once its field had 100 later ones,** though it still taught the order.

### For the owner to decide
I saw each of these, and left it as it is. The numbers are NOTES.md's questions. The owner has since decided them all, and NOTES.md has today's rules.
- **Old checks that are entered late can make a field probably fit (9).** With Home fit today, two late reports of Orchard from earlier rains moved Orchard from unknown to probably fit, so a crew could be sent. If the spec's "can't mark a field fit" covers that, late reports would have to wait for the next rain before they teach.
- **Mixed signs can turn into probably fit with no new check (10).** Ridge was wet and Creek fit, so Home was unknown. At midnight, or on retiring Ridge, Home became probably fit. It could stay unknown until someone looks.
- **A slip in correcting a rain gives no warning (11).** Moving the latest rain to the wrong year made four fields fit, from checks that came before it. The form could ask first.
- **A reversal across two days isn't one (6).** Slough was fit one day and Ridge still wet the next, and Ridge was still said to dry first. That follows the spec's "same-day", but it's strong evidence the other way.
- **A rain with no hours can teach a false reversal.** Slough was fit in the morning, and Ridge wet during that afternoon's rain, which undid their order. The hours could be required.
- **Within a minute, fit can beat wet (12).** A field showed "Fit" and "Too wet", both at 3:00, and stayed fit. Rounding every time to the minute would favor wet, but a scout couldn't then correct a wrong tap at once.
- **Names can look alike.** "North 40" is accepted with one space and with two, and the cards look the same.

### What the claims permit
- They start at a call's arguments, so a page that gives the wrong time or field meets them all. Bugs 1 and 4 were there.
- They say nothing of a call's time or memory (bug 3), or of the page (bug 2).
- None says that withdrawing a report, deleting a rain or retiring a field takes effect. src/survey.tests covers those.
- An empty or poor list of suggested visits would meet them. That's only tested.
