// Turns the saved rows into what the board knows. Nothing that's learned is saved, so a late
// report, a withdrawn one or a corrected rain can't leave anything out of date.
part survey_proofs

import ./board_spec
import ./checks { Check }
import ./drying
import ./drying_days
import ./readiness { Readiness }
import ./state { FieldId, Report, State }

pub fn readiness(db: State, now: Moment) -> Readiness {
  (all, latest_rain) = (checks(db, now), db.latest_rain())
  order = drying.learn(drying_days.group(all, db.rains.all().values()), latest_rain)
  Readiness(all, latest_rain, db.clock(now).today(), order)
}

// Leaves out withdrawn reports, and those of retired fields.
pub fn checks(db: State, now: Moment) -> List<Check> {
  claim are_checks_of(db, result)

  (clock, farmed) = (db.clock(now), db.farmed_fields())
  var all = List<Check>()
  for row in db.reports.all() {
    invariant every check in all {
      db.reports.row(check.report_id) is some(report) and is_check_of(db, check, report)
    }

    invariant every id, report in db.reports.contents() {
      if board_spec.counts(db, report) and not _rest.rows_left().has(id) {
        any check in all { is_check_of(db, check, report) }
      }
    }

    report = row.value()
    if report.withdrawn_by is not none or not farmed.has(report.field_id) { continue }
    all.push(Check {
      report_id: row.key(),
      field: report.field_id,
      condition: report.condition,
      at: report.checked_at,
      day: clock.day_of(report.checked_at),
    })
  }

  all
}
