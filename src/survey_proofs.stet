// Ties the checks that the board works from to the saved rows. None of this is built into the
// server.
part of survey

// There's a check for each report that counts, and for nothing else.
pub spec fn are_checks_of(db: State, all: [Check]) -> Bool {
  (every check in all {
    db.reports.row(check.report_id) is some(report) and is_check_of(db, check, report)
  })
    and (every _, report in db.reports.contents() {
      if board_spec.counts(db, report) {
        any check in all { is_check_of(db, check, report) }
      }
    })
}

pub spec fn is_check_of(db: State, check: Check, report: Report) -> Bool {
  board_spec.counts(db, report)
    and check.field == report.field_id
    and check.condition == report.condition
    and check.at == report.checked_at
    and board_spec.is_on(db, report.checked_at, check.day)
}
