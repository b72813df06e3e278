// Turns the saved rows into what the board knows. Nothing that's learned is saved, so a late
// report, a withdrawn one or a corrected rain can't leave anything out of date.
import ./checks { Check }
import ./drying
import ./drying_days
import ./readiness { Readiness }
import ./state { State }

pub fn readiness(db: State, now: Moment) -> Readiness {
  (all, latest_rain) = (checks(db, now), db.latest_rain())
  order = drying.learn(drying_days.group(all, db.rains.all().values()), latest_rain)
  Readiness(all, latest_rain, db.clock(now).today(), order)
}

// Leaves out withdrawn reports, and those of retired fields.
pub fn checks(db: State, now: Moment) -> List<Check> {
  (clock, farmed) = (db.clock(now), db.farmed_fields())
  var all = List<Check>()
  for row in db.reports.all() {
    report = row.value()
    if report.withdrawn_by is not none or not farmed.has(report.field_id) { continue }
    all.push(Check {
      report_id: row.key(),
      field: report.field_id,
      condition: report.condition,
      at: report.checked_at,
      day: clock.day_of(report.checked_at),
    })
  }

  all
}
