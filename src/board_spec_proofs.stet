// Steps for the harms in board_spec.stet. None of this is built into the server.
part of board_spec

// Each report that's compared on one farm is compared on the other.
spec fn compare_the_same(one: State, other: State) -> Bool {
  every id, report in one.reports.contents() {
    every rain: Moment, date: time.Date {
      if is_compared(one, report, rain, date) {
        other.reports.row(id) == report and is_compared(other, report, rain, date)
      }
    }
  }
}

proof fn lead_stays(from: State, to: State, first: FieldId, second: FieldId, rain: Moment) {
  require compare_the_same(from, to) and compare_the_same(to, from)
  claim if led_after(from, first, second, rain) { led_after(to, first, second, rain) }

  prove every date: time.Date {
    if led_on(from, first, second, rain, date) { led_after(to, first, second, rain) }
  } by {
    day_stays(from, to, first, second, rain, date)
  }
}

proof fn day_stays(
  from: State,
  to: State,
  first: FieldId,
  second: FieldId,
  rain: Moment,
  date: time.Date,
) {
  require compare_the_same(from, to) and compare_the_same(to, from)
  claim if led_on(from, first, second, rain, date) { led_after(to, first, second, rain) }

  prove every report: Report {
    stays_fit(from, report, rain, date) == stays_fit(to, report, rain, date)
      and stays_wet(from, report, rain, date) == stays_wet(to, report, rain, date)
  }

  prove if led_on(from, first, second, rain, date) { led_on(to, first, second, rain, date) }
}
