// How a field's status is shown. A report is drawn solid, and an inference dashed.
import ../../src/cards { Card }
import ../../src/readiness { Status }
import ./words

pub view StatusMark(status: Status) {
  <span class="mark {status.name}">{words.status_label(status)}</span>
}

// Says why a field has its status. It's empty for one that nothing is known about.
pub fn reason(card: Card) -> Text {
  if card.report is some(report) { return words.byline(report.when, report.scout, report.crew) }
  match (card.fit_sign, card.wet_sign) {
    (some(fit), some(wet)) => "Mixed signs: {fit} is fit, but {wet} is too wet"
    (some(fit), none) => "Dries before {fit}, which is fit"
    (none, some(wet)) => "Dries after {wet}, which is too wet"
    (none, none) => ""
  }
}

pub view MissedNote(card: Card) {
  if card.missed_note is some(note) {
    <p class="muted missed">
      "The latest rain missed it. "
      if note.own_rain is some(when) {
        "Its own latest stopped {when}."
      } else {
        "None has been recorded on it."
      }
    </p>
  }
}
