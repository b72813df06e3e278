// Steps for the harms in board_spec.stet. None of this is built into the server.
part of board_spec

proof fn sign_is_since_the_rain(db: State, field: FieldId, sign: Report) {
  claim if is_current(db, sign)
      and sign.condition is :fit
      and shares_latest(db, field, sign.field_id) {
    (every _, rain in db.rains.contents() {
      if fell_on(rain, field) { is_wholly_after(db, sign, rain.ended_at) }
    })
      and (every _, rain in db.rains.contents() {
        if is_latest_on(db, field, rain) { not rain.missed.has(sign.field_id) }
      })
  }

  rows = db.rains.entries()
  prove every id, rain in db.rains.contents() {
    any row in rows { row.0 == id and identical(row.1, rain) }
  }

  prove every row in rows { db.rains.row(row.0) is some(rain) and identical(row.1, rain) }
  one_is_latest(rows, field)
  prove every _, rain in db.rains.contents() {
    if fell_on(rain, field) {
      any _, latest in db.rains.contents() { is_latest_on(db, field, latest) }
    }
  }
}

// If any of these rains fell on the field, one of them was the last to.
proof fn one_is_latest(rows: [(Text, Rain)], field: FieldId) {
  claim if any row in rows { fell_on(row.1, field) } {
    any latest in rows {
      fell_on(latest.1, field)
        and (every row in rows {
          not fell_on(row.1, field) or row.1.ended_at <= latest.1.ended_at
        })
    }
  }

  if rows.size > 0 { one_is_latest(rows[..rows.size - 1], field) }
}

// A wet check from before a rain only spoils a later check that the rain itself spoils.
proof fn old_checks_spoil_nothing(from: State, to: State, report: Report) {
  require identical(to.rains, from.rains) and were_sent_alike(from, to)
  require every id, wet in from.reports.contents() {
    to.reports.row(id) == wet or has_rained_since(from, wet)
  }

  claim if is_since_every_rain(from, report.field_id, report.checked_at)
      and is_spoiled(from, report) {
    is_spoiled(to, report)
  }
}

// Likewise one from during a rain, for a check that wasn't itself made in the rain.
proof fn checks_in_the_rain_spoil_nothing(from: State, to: State, report: Report, rain: Moment) {
  require identical(to.rains, from.rains) and were_sent_alike(from, to)
  require every id, wet in from.reports.contents() {
    to.reports.row(id) == wet or was_raining(from, wet)
  }

  claim if follows(from, report.field_id, report.checked_at, rain) and is_spoiled(from, report) {
    is_spoiled(to, report)
  }
}

// Each report that's compared on one farm is compared on the other.
spec fn compare_the_same(one: State, other: State) -> Bool {
  every id, report in one.reports.contents() {
    every rain: Moment, date: time.Date {
      if is_compared(one, report, rain, date) {
        other.reports.row(id) == report and is_compared(other, report, rain, date)
      }
    }
  }
}

proof fn lead_stays(from: State, to: State, first: FieldId, second: FieldId, rain: Moment) {
  require compare_the_same(from, to) and compare_the_same(to, from)
  claim if led_after(from, first, second, rain) { led_after(to, first, second, rain) }

  prove every date: time.Date {
    if led_on(from, first, second, rain, date) { led_after(to, first, second, rain) }
  } by {
    day_stays(from, to, first, second, rain, date)
  }
}

proof fn day_stays(
  from: State,
  to: State,
  first: FieldId,
  second: FieldId,
  rain: Moment,
  date: time.Date,
) {
  require compare_the_same(from, to) and compare_the_same(to, from)
  claim if led_on(from, first, second, rain, date) { led_after(to, first, second, rain) }

  prove every report: Report {
    stays_fit(from, report, rain, date) == stays_fit(to, report, rain, date)
      and stays_wet(from, report, rain, date) == stays_wet(to, report, rain, date)
  }

  prove if led_on(from, first, second, rain, date) { led_on(to, first, second, rain, date) }
}
