// Ties the checks that the board works from to the saved rows. None of this is built into the
// server.
part of survey

// There's a check for each report that counts, and for nothing else.
pub spec fn are_checks_of(db: State, all: [Check]) -> Bool {
  (every check in all {
    db.reports.row(check.report_id) is some(report) and is_check_of(db, check, report)
  })
    and (every _, report in db.reports.contents() {
      if board_spec.counts(db, report) {
        any check in all { is_check_of(db, check, report) }
      }
    })
}

pub spec fn is_check_of(db: State, check: Check, report: Report) -> Bool {
  board_spec.counts(db, report)
    and check.field == report.field_id
    and check.condition == report.condition
    and check.at == report.checked_at
    and board_spec.is_on(db, report.checked_at, check.day)
}

// ## The rains

spec fn are_rains_of(db: State, rains: [Rain]) -> Bool {
  every field: FieldId, moment: Moment, rain: Moment {
    drying_days.follows(rains, field, moment, rain) == board_spec.follows(db, field, moment, rain)
  }
}

// It has each saved rain, and no other.
pub spec fn is_history_of(db: State, rains: RainHistory) -> Bool {
  (every _, saved in db.rains.contents() {
    any rain in rains.newest_first { identical(rain, saved) }
  })
    and (every rain in rains.newest_first {
      any _, saved in db.rains.contents() { identical(rain, saved) }
    })
}

proof fn earlier_agrees(
  db: State,
  rains: RainHistory,
  first: FieldId,
  second: FieldId,
  rain: Moment,
) {
  require is_history_of(db, rains)
  claim if board_spec.led_after(db, first, second, rain) {
    board_spec.is_earlier_rain(db, first, second, rain)
      == (rain != rains.latest_on_either(first, second)?.value)
  }

  if board_spec.led_after(db, first, second, rain) {
    prove any _, it in db.rains.contents() { it.ended_at == rain and board_spec.fell_on(it, first) }
    prove rains.latest_on_either(first, second)?.value is some(latest) and rain <= latest
  }
}

proof fn since_agrees(db: State, rains: RainHistory, check: Check) {
  require is_history_of(db, rains)
  claim readiness.is_after(rains, check)
    == board_spec.is_since_every_rain(db, check.field, check.at)
}

proof fn sharing_agrees(db: State, rains: RainHistory, field: FieldId, other: FieldId) {
  require is_history_of(db, rains)
  claim rains.shares_latest(field, other) == board_spec.shares_latest(db, field, other)

  prove every _, rain in db.rains.contents() {
    board_spec.is_latest_on(db, field, rain)
      == (rain.fell_on(field) and rain.ended_at == rains.latest_on(field)?.value)
  }
}

// ## The drying order

// A day has a check for each report that's compared on it, and no others.
spec fn is_day_of(db: State, day: Day) -> Bool {
  (every check in day.checks {
    db.reports.row(check.report_id) is some(report)
      and says(check, report)
      and board_spec.is_compared(db, report, day.rain, day.date)
  })
    and (every _, report in db.reports.contents() {
      if board_spec.is_compared(db, report, day.rain, day.date) {
        any check in day.checks { says(check, report) }
      }
    })
}

spec fn says(check: Check, report: Report) -> Bool {
  check.field == report.field_id
    and check.condition == report.condition
    and check.at == report.checked_at
}

proof fn whole_day(db: State, all: [Check], rains: [Rain], day: Day) {
  require are_checks_of(db, all)
    and are_rains_of(db, rains)
    and drying_days.is_whole(day, all, rains)
  claim is_day_of(db, day)
}

proof fn day_agrees(db: State, day: Day, first: FieldId, second: FieldId) {
  require is_day_of(db, day)
  claim drying.led_on(day.checks, first, second)
    == board_spec.led_on(db, first, second, day.rain, day.date)
}

proof fn one_day_is_enough(
  db: State,
  first: FieldId,
  second: FieldId,
  rain: Moment,
  date: time.Date,
) {
  require board_spec.led_on(db, first, second, rain, date)
  claim board_spec.led_after(db, first, second, rain)
}

proof fn leads_agree(
  db: State,
  all: [Check],
  rains: [Rain],
  days: [Day],
  first: FieldId,
  second: FieldId,
  rain: Moment,
) {
  require are_checks_of(db, all)
    and are_rains_of(db, rains)
    and drying_days.are_days_of(days, all, rains)
  claim drying.led_after(days, first, second, rain) == board_spec.led_after(db, first, second, rain)

  prove every day in days {
    drying.led_on(day.checks, first, second)
      == board_spec.led_on(db, first, second, day.rain, day.date)
  } by {
    whole_day(db, all, rains, day)
    day_agrees(db, day, first, second)
  }

  prove every day in days {
    if drying.led_on(day.checks, first, second) {
      board_spec.led_after(db, first, second, day.rain)
    }
  } by {
    one_day_is_enough(db, first, second, day.rain, day.date)
  }

  prove every date: time.Date {
    if board_spec.led_on(db, first, second, rain, date) {
      any day in days { day.rain == rain and day.date == date }
    }
  }
}

proof fn order_agrees(
  db: State,
  all: [Check],
  history: RainHistory,
  days: [Day],
  first: FieldId,
  second: FieldId,
) {
  require are_checks_of(db, all)
    and is_history_of(db, history)
    and drying_days.are_days_of(days, all, history.newest_first)
  claim drying.learn(days, history).dries_before(first, second)
    == board_spec.dries_before(db, first, second)

  rains = history.newest_first
  prove are_rains_of(db, rains)
  prove every rain: Moment {
    drying.led_after(days, first, second, rain) == board_spec.led_after(db, first, second, rain)
  } by {
    leads_agree(db, all, rains, days, first, second, rain)
  }

  prove every rain: Moment {
    drying.led_after(days, second, first, rain) == board_spec.led_after(db, second, first, rain)
  } by {
    leads_agree(db, all, rains, days, second, first, rain)
  }

  prove every rain: Moment {
    if board_spec.led_after(db, first, second, rain) {
      board_spec.is_earlier_rain(db, first, second, rain)
        == (rain != history.latest_on_either(first, second)?.value)
    }
  } by {
    earlier_agrees(db, history, first, second, rain)
  }

  prove (any day in days { drying.led_on(day.checks, second, first) })
      == (any rain: Moment { board_spec.led_after(db, second, first, rain) }) by {
    prove every day in days {
      if drying.led_on(day.checks, second, first) {
        drying.led_after(days, second, first, day.rain)
      }
    }
  }

  drying.twice_and_never_the_reverse(days, history, first, second)
}

// ## Statuses

spec fn is_order_of(db: State, order: DryingOrder) -> Bool {
  every first: FieldId, second: FieldId {
    order.dries_before(first, second) == board_spec.dries_before(db, first, second)
  }
}

proof fn stands_agrees(db: State, all: [Check], rains: RainHistory) {
  require are_checks_of(db, all) and is_history_of(db, rains)
  claim every check in all {
    every _, report in db.reports.contents() {
      if is_check_of(db, check, report) {
        readiness.stands(all, rains, check) == board_spec.stands(db, report)
      }
    }
  }
}

proof fn fit_sign_agrees(
  db: State,
  all: [Check],
  rains: RainHistory,
  order: DryingOrder,
  field: FieldId,
) {
  require are_checks_of(db, all) and is_history_of(db, rains) and is_order_of(db, order)
  claim board_spec.has_fit_sign(db, field) == (any check in all {
    readiness.stands(all, rains, check)
      and check.condition is :fit
      and readiness.do_signs_pass(rains, order, field, check.field)
  })

  stands_agrees(db, all, rains)
  prove every check in all {
    readiness.do_signs_pass(rains, order, field, check.field)
      == board_spec.passes_signs(db, field, check.field)
  } by {
    sharing_agrees(db, rains, field, check.field)
  }
}

proof fn wet_sign_agrees(
  db: State,
  now: Moment,
  all: [Check],
  today: time.Date,
  rains: RainHistory,
  order: DryingOrder,
  field: FieldId,
) {
  require are_checks_of(db, all) and is_history_of(db, rains)
  require board_spec.is_on(db, now, today) and is_order_of(db, order)
  claim board_spec.has_wet_sign(db, now, field) == (any check in all {
    readiness.stands(all, rains, check)
      and check.condition is :wet
      and check.day == today
      and readiness.do_signs_pass(rains, order, check.field, field)
  })

  stands_agrees(db, all, rains)
  prove every check in all {
    (check.day == today) == board_spec.is_same_day(db, check.at, now)
  }

  prove every check in all {
    readiness.do_signs_pass(rains, order, check.field, field)
      == board_spec.passes_signs(db, check.field, field)
  } by {
    sharing_agrees(db, rains, check.field, field)
  }
}

proof fn status_agrees(
  db: State,
  now: Moment,
  all: [Check],
  today: time.Date,
  rains: RainHistory,
  order: DryingOrder,
  field: FieldId,
) {
  require are_checks_of(db, all) and is_history_of(db, rains)
  require board_spec.is_on(db, now, today) and is_order_of(db, order)
  claim Readiness(all, today, rains, order).status(field) == board_spec.status(db, now, field)

  stands_agrees(db, all, rains)
  prove every check in all {
    readiness.is_after(rains, check) == board_spec.is_since_every_rain(db, check.field, check.at)
  } by {
    since_agrees(db, rains, check)
  }

  prove board_spec.is_checked(db, field) == readiness.is_checked(all, rains, field)
  prove board_spec.is_found_fit(db, field) == (any check in all {
    check.field == field and check.condition is :fit and readiness.stands(all, rains, check)
  })

  fit_sign_agrees(db, all, rains, order, field)
  wet_sign_agrees(db, now, all, today, rains, order, field)
  readiness.report_outranks_inference(all, today, rains, order, field)
  if not readiness.is_checked(all, rains, field) {
    readiness.inference_follows_the_order(all, today, rains, order, field)
  }
}
