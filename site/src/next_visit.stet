// The visit that would settle the most, and the runners-up.
import icons { Icon }
import ../../src/board { Suggestion }
import ../../src/cards { Card }
import ../../src/errands { ShownErrand }
import ../../src/state { FieldId }
import ./errand { ErrandControls }
import ./words

pub view NextVisit(suggestions: List<Suggestion>, cards: List<Card>, on.report: FieldId) {
  <div class="card stack next-visit" role="region" aria-label="Next visit">
    <p class="eyebrow"><Icon name={icons.footprints}/>"Next visit"</p>
    if suggestions.first() is some(best) {
      offer = cards.first_where(card => card.id == best.field_id)?.errand
      <BestVisit visit={best} offer={offer} on.report={on.report(best.field_id)}/>
      if suggestions.size > 1 { <RunnersUp visits={suggestions[1..]}/> }
    } else {
      <h2>"No trip needed"</h2>
      <p class="muted">"Every field has a report or a likely answer."</p>
    }
  </div>
}

view BestVisit(visit: Suggestion, offer: ShownErrand?, on.report) {
  <div class="row">
    <hgroup>
      <h2>"Check {visit.name}"</h2>
      <p>
        "It settles at least {visit.sure_count.with_noun("field", "fields")}, whatever you find."
      </p>
    </hgroup>
    <div class="row tight">
      <ErrandControls field_id={visit.field_id} errand={offer}/>
      <button class="primary" on.click={on.report()}>"Report what you found"</button>
    </div>
  </div>
  if visit.fit_too.is_empty() and visit.wet_too.is_empty() {
    <p class="muted">"From what's been learned so far, it won't settle any other field."</p>
  } else {
    <dl class="outcomes">
      <div class="fit"><dt>"If it's fit"</dt><dd>{also(visit.fit_too, "fit")}</dd></div>
      <div class="wet"><dt>"If it's too wet"</dt><dd>{also(visit.wet_too, "wet")}</dd></div>
    </dl>
  }
}

fn also(names: [Text], condition: Str) -> Text {
  if names.is_empty() { return "No other field is settled." }
  "{words.some_names(names)} {if names.size == 1 { "is" } else { "are" }} probably {condition}."
}

view RunnersUp(visits: [Suggestion]) {
  <p class="muted runners-up">
    "Or try "
    for i, visit in visits {
      if i > 0 { " or " }
      <a href="/fields/{visit.field_id}">{visit.name}</a>
      " ({visit.sure_count.with_noun("field", "fields")})"
    }
    "."
  </p>
}
