// Scouts say which field they're driving to, so that two don't make the same trip.
import calls
import server/backend { Tx, User }
import ./access
import ./account
import ./crew_checks
import ./farm_fields
import ./state { Errand, FieldId, Report, State }

pub data ShownErrand { scout: Text, is_own: Bool }

// A scout who is called away may forget to say so.
const lifetime = 2h

fn under_way(db: State, now: Moment, field_id: FieldId) -> Errand? {
  errand = try db.errands.get(field_id)
  is_needed = errand.crew_checks.all(id => {
    crew_checks.spoiler(db, db.reports.get(id) else panic("a report is kept")) is not none
  })

  if is_needed and now - errand.began_at < lifetime { errand } else { none }
}

// Nobody needs to be on the way to a field that has this new report.
pub fn end(edit db: State, report_id: Text, report: Report) {
  if report.trip_id is none {
    db.errands.remove(report.field_id)
  } else {
    _ = db.errands.update(report.field_id, errand => errand.crew_checks.push(report_id))
  }
}

pub fn shown(db: State, user: User, now: Moment, field_id: FieldId) -> ShownErrand? {
  errand = try under_way(db, now, field_id)
  ShownErrand { scout: account.name_of(db, errand.scout_id), is_own: access.is_own(user, errand) }
}

export mutation begin(user: User, edit db: State, edit tx: Tx, field_id: FieldId) {
  field = farm_fields.find_farmed(db, field_id)
  if shown(db, user, tx.now, field_id) is some(errand) and not errand.is_own {
    fail calls.invalid("{errand.scout} is already on the way to {field.name}.")
  }

  db.errands.put(field_id, Errand { scout_id: tx.user_id, began_at: tx.now })
}

export mutation cancel(user: User, edit db: State, edit tx: Tx, field_id: FieldId) {
  errand = under_way(db, tx.now, field_id) else return
  if not access.is_own(user, errand) {
    fail calls.forbidden("Only the scout who is on the way can cancel that.")
  }

  db.errands.remove(field_id)
}
