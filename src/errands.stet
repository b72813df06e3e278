// Scouts say which field they're driving to, so that two don't make the same trip.
import calls
import server/backend { Tx, User }
import ./access
import ./account
import ./farm_fields
import ./state { Errand, FieldId, State }
import ./trip_checks

pub data ShownErrand { scout: Text, is_own: Bool }

// A scout who is called away may forget to say so.
const lifetime = 2h

fn under_way(db: State, now: Moment, field_id: FieldId) -> Errand? {
  errand = try db.errands.get(field_id)
  is_over = has_unspoiled_check(db, errand) or now - errand.began_at >= lifetime
  if is_over { none } else { errand }
}

fn has_unspoiled_check(db: State, errand: Errand) -> Bool {
  errand.crew_checks.any(id => {
    trip_checks.spoiler(db, db.reports.get(id) else panic("a report is kept")) is none
  })
}

pub fn end(edit db: State, field_id: FieldId) { db.errands.remove(field_id) }

// A trip's check ends an errand only for as long as it isn't spoiled, and a late rain or report can
// change that either way. So the errand is kept, and `under_way` decides each time that it's asked.
pub fn note_trip_check(edit db: State, field_id: FieldId, report_id: Text) {
  _ = db.errands.update(field_id, errand => errand.crew_checks.push(report_id))
}

pub fn shown(db: State, user: User, now: Moment, field_id: FieldId) -> ShownErrand? {
  errand = try under_way(db, now, field_id)
  ShownErrand { scout: account.name_of(db, errand.scout_id), is_own: access.is_own(user, errand) }
}

export mutation begin(user: User, edit db: State, edit tx: Tx, field_id: FieldId) {
  field = farm_fields.find_farmed(db, field_id)
  if shown(db, user, tx.now, field_id) is some(errand) and not errand.is_own {
    fail calls.invalid("{errand.scout} is already on the way to {field.name}.")
  }

  db.errands.put(field_id, Errand { scout_id: tx.user_id, began_at: tx.now })
}

export mutation cancel(user: User, edit db: State, edit tx: Tx, field_id: FieldId) {
  errand = under_way(db, tx.now, field_id) else return
  if not access.is_own(user, errand) {
    fail calls.forbidden("Only the scout who is on the way can cancel that.")
  }

  end(edit db, field_id)
}
