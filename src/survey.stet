// Turns the saved rows into what the board knows. Nothing that's learned is saved, so a late
// report, a withdrawn one or a corrected rain can't leave anything out of date.
part survey_proofs

import time
import ./board_spec
import ./checks { Check }
import ./drying { DryingOrder }
import ./drying_days { Day }
import ./rain_history { RainHistory }
import ./readiness { Readiness }
import ./state { FieldId, Rain, Report, State }
import ./trip_checks

pub fn readiness(db: State, now: Moment) -> Readiness {
  claim is_true_to(result, db, now)
  claim every first: FieldId, second: FieldId {
    result.order.dries_before(first, second) == board_spec.dries_before(db, first, second)
  }

  (all, today, rains) = (checks(db, now), db.clock(now).today(), db.rain_history())
  order = order_of(db, all, rains)
  board = Readiness(all, today, rains, order)
  prove every field: FieldId { board.status(field) == board_spec.status(db, now, field) } by {
    status_agrees(db, now, all, today, board.rains, board.order, field)
  }

  board
}

pub spec fn is_true_to(board: Readiness, db: State, now: Moment) -> Bool {
  every field: FieldId { board.status(field) == board_spec.status(db, now, field) }
}

fn order_of(db: State, all: [Check], rains: RainHistory) -> DryingOrder {
  proved require are_checks_of(db, all) and is_history_of(db, rains)
  claim every first: FieldId, second: FieldId {
    result.dries_before(first, second) == board_spec.dries_before(db, first, second)
  }

  days = drying_days.group(all, rains.newest_first)
  order = drying.learn(days, rains)
  prove every first: FieldId, second: FieldId {
    order.dries_before(first, second) == board_spec.dries_before(db, first, second)
  } by {
    order_agrees(db, all, rains, days, first, second)
  }

  order
}

// Leaves out withdrawn reports, those of retired fields, and trips' checks that are spoiled.
pub fn checks(db: State, now: Moment) -> List<Check> {
  claim are_checks_of(db, result)

  (clock, farmed) = (db.clock(now), db.farmed_fields())
  var all = List<Check>()
  for row in db.reports.all() {
    invariant every check in all {
      db.reports.row(check.report_id) is some(report) and is_check_of(db, check, report)
    }

    invariant every id, report in db.reports.contents() {
      if board_spec.counts(db, report) and not _rest.rows_left().has(id) {
        any check in all { is_check_of(db, check, report) }
      }
    }

    report = row.value()
    if report.withdrawn_by is not none or not farmed.has(report.field_id) { continue }
    if trip_checks.spoiler(db, report) is not none { continue }
    all.push(Check {
      report_id: row.key(),
      field: report.field_id,
      condition: report.condition,
      at: report.checked_at,
      day: clock.day_of(report.checked_at),
    })
  }

  all
}
