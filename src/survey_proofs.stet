// Ties the checks that the board works from to the saved rows. None of this is built into the
// server.
part of survey

// There's a check for each report that counts, and for nothing else.
pub spec fn are_checks_of(db: State, all: [Check]) -> Bool {
  (every check in all {
    db.reports.row(check.report_id) is some(report) and is_check_of(db, check, report)
  })
    and (every _, report in db.reports.contents() {
      if board_spec.counts(db, report) {
        any check in all { is_check_of(db, check, report) }
      }
    })
}

pub spec fn is_check_of(db: State, check: Check, report: Report) -> Bool {
  board_spec.counts(db, report)
    and check.field == report.field_id
    and check.condition == report.condition
    and check.at == report.checked_at
    and board_spec.is_on(db, report.checked_at, check.day)
}

spec fn are_rains_of(db: State, rains: [Rain]) -> Bool {
  every moment: Moment, rain: Moment {
    drying_days.follows(rains, moment, rain) == board_spec.follows(db, moment, rain)
  }
}

// A day has a check for each report that's compared on it, and no others.
spec fn is_day_of(db: State, day: Day) -> Bool {
  (every check in day.checks {
    db.reports.row(check.report_id) is some(report)
      and says(check, report)
      and board_spec.is_compared(db, report, day.rain, day.date)
  })
    and (every _, report in db.reports.contents() {
      if board_spec.is_compared(db, report, day.rain, day.date) {
        any check in day.checks { says(check, report) }
      }
    })
}

spec fn says(check: Check, report: Report) -> Bool {
  check.field == report.field_id
    and check.condition == report.condition
    and check.at == report.checked_at
}

proof fn whole_day(db: State, all: [Check], rains: [Rain], day: Day) {
  require are_checks_of(db, all)
    and are_rains_of(db, rains)
    and drying_days.is_whole(day, all, rains)
  claim is_day_of(db, day)
}

proof fn day_agrees(db: State, day: Day, first: FieldId, second: FieldId) {
  require is_day_of(db, day)
  claim drying.led_on(day.checks, first, second)
    == board_spec.led_on(db, first, second, day.rain, day.date)
}

proof fn leads_agree(
  db: State,
  all: [Check],
  rains: [Rain],
  days: [Day],
  first: FieldId,
  second: FieldId,
  rain: Moment,
) {
  require are_checks_of(db, all)
    and are_rains_of(db, rains)
    and drying_days.are_days_of(days, all, rains)
  claim drying.led_after(days, first, second, rain) == board_spec.led_after(db, first, second, rain)

  prove every day in days {
    drying.led_on(day.checks, first, second)
      == board_spec.led_on(db, first, second, day.rain, day.date)
  } by {
    whole_day(db, all, rains, day)
    day_agrees(db, day, first, second)
  }
}
