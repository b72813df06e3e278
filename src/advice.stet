// Works out which visit would settle the most.
import ./drying
import ./drying_days
import ./readiness { Readiness }
import ./state { FieldId }

// The fields that a visit would give an answer for, by what the scout finds.
pub data Visit { field: FieldId, if_fit: List<FieldId>, if_wet: List<FieldId> }

pub fn Visit.settles_at_least(self) -> Int { min(@if_fit.size, @if_wet.size) }

// Returns the visits that are sure to settle something, with the best first. That's the one that
// settles the most whatever it finds, and then the one that could settle the most. If that's a tie
// too, it's the first in `fields`.
pub fn ranked_visits(readiness: Readiness, fields: [FieldId]) -> List<Visit> {
  blank =
    fields.filter(field => readiness.report(field) is none and readiness.signs(field).is_empty())
  candidates =
    fields.filter(field => readiness.report(field) is none or readiness.is_due_a_recheck(field))
  days = drying_days.group(readiness.todays_checks, readiness.rains.newest_first)
  fit_today = Map.of(days, day => (day.rain, drying.ended_fit(day.checks)))
  var visits = candidates.map(field => visit_to(readiness, field, blank, fit_today))
  visits.retain(visit => visit.settles_at_least() > 0)
  visits.sort_by(visit => (-visit.settles_at_least(), -max(visit.if_fit.size, visit.if_wet.size)))
  visits
}

// Besides its own field, a visit can only settle the `blank` ones, which have no report and no sign
// yet. One more sign can't overrule a report, or undo mixed signs. `fit_today` has the fields that
// were left fit today, by the rain that their checks followed.
fn visit_to(
  readiness: Readiness,
  field: FieldId,
  blank: [FieldId],
  fit_today: Map<Moment, List<FieldId>>,
) -> Visit {
  has_answer = readiness.status(field) is :probably_fit | :probably_wet
  own: List<FieldId> = if has_answer { [] } else { [field] }

  // A slower field may be blank because it had a shower since it was found fit today. Finding this
  // one wet would then undo their order, and say nothing of that field.
  own_rain = readiness.rains.latest_on(field)
  ahead: List<FieldId> = if own_rain is some(rain) { fit_today.get(rain.value) else [] } else { [] }
  Visit {
    field,
    if_fit: own + blank.filter(other => readiness.passes_signs(other, field)),
    if_wet: own
      + blank.filter(other => readiness.passes_signs(field, other) and not ahead.has(other)),
  }
}
