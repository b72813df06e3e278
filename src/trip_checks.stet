// A finished trip gives a fit check of its field, which is saved as a report. Finished doesn't say
// when the crew did its work. So if the field got wet while the crew was out, that work may have
// come first, and the check is spoiled: it counts for nothing.
import ./board_spec
import ./state { FieldId, Report, State, Trip }

pub type Spoiler = rain | wet_report

// The trip that gave this report. It's none for a scout's.
pub fn trip_of(db: State, report: Report) -> Trip? {
  db.trips.get(try report.trip_id) else panic("a trip that has a check is kept")
}

// Says why a trip's check doesn't count. It's none if it does, and for a scout's report.
pub fn spoiler(db: State, report: Report) -> Spoiler? {
  claim (result is not none) == board_spec.is_spoiled(db, report)
  claim (result is some(:rain)) == board_spec.was_rained_on(db, report)

  // Finished only gives fit checks, but no rule for saved rows says so. A wet one has to stand, and
  // would otherwise be taken for the wet report that spoils it.
  if report.condition is :wet { return none }
  trip = try trip_of(db, report)
  (field, from, to) = (report.field_id, trip.sent_at, report.checked_at)
  if has_rain(db, field, from, to) { return :rain }
  if has_wet_report(db, field, from, to) { :wet_report } else { none }
}

fn has_rain(db: State, field: FieldId, from: Moment, to: Moment) -> Bool {
  claim result == (any _, rain in db.rains.contents() {
    board_spec.fell_on(rain, field) and from <= rain.ended_at <= to
  })

  rows = db.rains.all_by(it => it.ended_at).from(from).through(to).to_list()
  prove every row in rows {
    db.rains.row(row.0) is some(saved) and identical(saved, row.1)
  }

  prove every row in rows { from <= row.1.ended_at <= to }
  prove every id, saved in db.rains.contents() {
    if from <= saved.ended_at <= to {
      any row in rows { row.0 == id }
    }
  } by {
    prove db.rains.rows_with(it => it.ended_at, saved.ended_at).has(id)
  }

  rows.any(((_, rain)) => rain.fell_on(field))
}

fn has_wet_report(db: State, field: FieldId, from: Moment, to: Moment) -> Bool {
  claim result == (any _, it in db.reports.contents() {
    it.field_id == field
      and it.condition is :wet
      and it.withdrawn_by is none
      and from <= it.checked_at <= to
  })

  rows = db.reports.all_by(it => it.wet_at).from(from).through(to).to_list()
  prove every row in rows { db.reports.row(row.0) == row.1 }
  prove every row in rows {
    row.1.condition is :wet and row.1.withdrawn_by is none and from <= row.1.checked_at <= to
  }

  prove every id, saved in db.reports.contents() {
    if saved.condition is :wet and saved.withdrawn_by is none and from <= saved.checked_at <= to {
      any row in rows { row.0 == id }
    }
  } by {
    prove db.reports.rows_with(it => it.wet_at, saved.checked_at).has(id)
  }

  rows.any(((_, report)) => report.field_id == field)
}
