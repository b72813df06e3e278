// Reports of what a scout, or a crew that has finished, found in a field.
import calls
import server/backend { Now, Tx, User }
import ./access
import ./account
import ./board_spec
import ./checks { Condition }
import ./errands
import ./farm_clock { FarmClock, When }
import ./farm_fields
import ./rain_history { LatestOnField }
import ./state { FieldId, Note, Report, State }
import ./trip_checks { Spoiler }

pub data ShownReport {
  key id: Text,
  condition: Condition,
  when: Text,
  scout: Text,
  crew: Text?,  // the one whose finished trip this is
  spoiler: Spoiler?,
  note: Text,
  entered: Text?,  // This is only given if it was well after the check.
  is_before_rain: Bool,
  withdrawn_by: Text?,
  may_withdraw: Bool,
}

// Gives all of a field's reports, in the order of their checks with the latest first.
export query history(user: User, db: State, now: Now, field_id: FieldId) -> List<ShownReport> {
  // Any report can teach the order, and this is the only place to withdraw one.
  claim succeeds
    and (every id, saved in db.reports.contents() {
      if saved.field_id == field_id and saved.withdrawn_by is none {
        any shown in result {
          shown.id == id and (shown.may_withdraw or saved.scout_id != user.id)
        }
      }
    })

  (clock, own_rain) = (db.clock(now), db.latest_rain_on(field_id))
  var rows = db.reports.all_with_key(it => it.field, field_id).to_list()
  prove every id, saved in db.reports.contents() {
    if saved.field_id == field_id { rows.has((id, saved)) }
  }

  rows.sort_by(((_, report)) => report.checked_at)
  rows.reverse()
  rows.map(((id, report)) => ShownReport {
    id,
    condition: report.condition,
    when: clock.describe(report.checked_at),
    scout: account.name_of(db, report.scout_id),
    crew: trip_checks.trip_of(db, report)?.crew_name,
    spoiler: trip_checks.spoiler(db, report),
    note: report.note,
    entered: late_entry(report, clock),
    is_before_rain: not checks.is_since(own_rain, report.checked_at),
    withdrawn_by: report.withdrawn_by.map(user_id => account.name_of(db, user_id)),
    may_withdraw: report.withdrawn_by is none and access.may_withdraw(user, report),
  })
}

fn late_entry(report: Report, clock: FarmClock) -> Text? {
  if report.entered_at - report.checked_at >= 1h { clock.describe(report.entered_at) } else { none }
}

pub type Filing = since_rain | before_rain

// A scout who says "Just now" may have had the form open since before a rain, so `known_rain` says
// which was this field's latest when it was opened.
export mutation add(
  _: User,
  edit db: State,
  edit tx: Tx,
  field_id: FieldId,
  known_rain: LatestOnField?,
  condition: Condition,
  at: When,
  note: Note = "",
) -> Filing {
  claim if succeeds {
    any id, saved in db.reports.contents() {
      (old db).reports.row(id) is none
        and (saved.field_id, saved.condition) == (field_id, condition)
        and saved.withdrawn_by is none
        and board_spec.is_time_of_check(old db, old tx.now, at, saved.checked_at)
        and (result is :since_rain)
          == board_spec.is_since_every_rain(old db, field_id, saved.checked_at)
    }
  }

  claim if board_spec.is_farmed(old db, field_id)
      and is_timely(old db, old tx.now, field_id, known_rain, at) {
    succeeds
  }

  claim if succeeds and at is :just_now(_) {
    is_timely(old db, old tx.now, field_id, known_rain, at)
  }

  _ = farm_fields.find_farmed(db, field_id)
  (clock, own_rain) = (db.clock(tx.now), db.latest_rain_on(field_id))
  if at is :just_now(_) and rain_history.unseen(own_rain, known_rain) is some(rain) {
    when = clock.describe(rain.value)
    fail calls.invalid(
      "A rain that stopped {when} has just been recorded. Choose Earlier, and say when you checked."
    )
  }

  checked_at = clock.past_moment(at, :take_earlier)
  report = Report {
    field_id,
    condition,
    checked_at,
    entered_at: tx.now,
    scout_id: tx.user_id,
    note,
  }

  db.reports.insert(tx.new_id(), report)
  if not checks.is_since(own_rain, checked_at) { return :before_rain }
  errands.end(edit db, field_id)
  :since_rain
}

// A typed time has to have come, and "just now" needs a form that knew of every rain on its field.
spec fn is_timely(
  db: State,
  now: Moment,
  field: FieldId,
  known_rain: LatestOnField?,
  at: When,
) -> Bool {
  match at {
    :earlier(typed) => any moment: Moment { board_spec.showed(db, moment, typed) and moment <= now }
    :just_now(_) => every _, rain in db.rains.contents() {
      if board_spec.fell_on(rain, field) {
        known_rain is some(known) and rain.ended_at <= known.value
      }
    }
  }
}

// A report never changes in any other way, so its id is enough to say what the person saw.
export mutation withdraw(user: User, edit db: State, edit tx: Tx, id: Text) {
  report = access.report_to_withdraw(db, user, id)
  if report.withdrawn_by is none {
    db.reports.put(id, Report { ..report, withdrawn_by: tx.user_id })
  }
}
