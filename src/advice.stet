// Works out which visit would settle the most.
import ./readiness { Readiness }
import ./state { FieldId }

// The fields that a visit would give an answer for, by what the scout finds.
pub data Visit { field: FieldId, if_fit: List<FieldId>, if_wet: List<FieldId> }

pub fn Visit.settles_at_least(self) -> Int { min(@if_fit.size, @if_wet.size) }

// Returns the visits that are sure to settle something, with the best first. That's the one that
// settles the most whatever it finds, and then the one that could settle the most. If that's a tie
// too, it's the first in `fields`.
pub fn ranked_visits(readiness: Readiness, fields: [FieldId]) -> List<Visit> {
  blank =
    fields.filter(field => readiness.report(field) is none and readiness.signs(field).is_empty())
  candidates =
    fields.filter(field => readiness.report(field) is none or readiness.is_due_a_recheck(field))
  var visits = candidates.map(field => visit_to(readiness, field, blank))
  visits.retain(visit => visit.settles_at_least() > 0)
  visits.sort_by(visit => (-visit.settles_at_least(), -max(visit.if_fit.size, visit.if_wet.size)))
  visits
}

// Besides its own field, a visit can only settle the `blank` ones, which have no report and no sign
// yet. One more sign can't overrule a report, or undo mixed signs.
fn visit_to(readiness: Readiness, field: FieldId, blank: [FieldId]) -> Visit {
  has_answer = readiness.status(field) is :probably_fit | :probably_wet
  own: List<FieldId> = if has_answer { [] } else { [field] }
  Visit {
    field,
    if_fit: own + blank.filter(other => readiness.order.passes_signs(other, field)),
    if_wet: own + blank.filter(other => readiness.order.passes_signs(field, other)),
  }
}
