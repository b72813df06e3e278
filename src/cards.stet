// A field as the screens show it today, with the reason for its status.
import json { Json }
import server/backend { User }
import ./account
import ./board_spec
import ./checks { Check, Condition }
import ./errands { ShownErrand }
import ./farm_clock { FarmClock }
import ./farm_fields { FieldDetails }
import ./rain_history { LatestOnField, RainHistory }
import ./readiness { Readiness, Status }
import ./state { FieldId, State }
import ./survey
import ./trip_checks

pub data LastReport { when: Text, scout: Text, crew: Text?, note: Text }

// Says that the farm's latest rain missed this field. `own_rain` says when its own stopped, if it
// has had one.
pub data MissedNote { own_rain: Text? }

// `fit_sign` names a field that dries after this one and is fit, and `wet_sign` one that dries
// before it and is too wet today.
pub data Card {
  key id: FieldId,
  details: FieldDetails,
  status: Status,
  is_workable: Bool,
  is_due_a_recheck: Bool,
  own_rain: LatestOnField?,
  missed_note: MissedNote?,
  report: LastReport?,
  fit_sign: Text?,
  wet_sign: Text?,
  errand: ShownErrand?,
}

// Pages that are already open, and other callers, know these two by their earlier names.
pub Card is Json {
  own_rain as "latest_rain"
  missed_note as "missed"
}

pub spec fn Card.is_right(self, db: State, now: Moment) -> Bool {
  @status == board_spec.status(db, now, @id)
    and @is_workable == board_spec.may_send_crew(db, now, @id)
}

pub fn Card.new(
  db: State,
  user: User,
  readiness: Readiness,
  clock: FarmClock,
  id: FieldId,
) -> Card {
  proved require survey.is_true_to(readiness, db, clock.now)
  claim succeeds == (db.fields.row(id) is not none)
  claim if succeeds { result.id == id and result.is_right(db, clock.now) }

  (status, signs) = (readiness.status(id), readiness.signs(id))
  Card {
    id,
    details: FieldDetails(farm_fields.find(db, id)),
    status,
    is_workable: status.is_workable(),
    is_due_a_recheck: readiness.is_due_a_recheck(id),
    own_rain: readiness.rains.latest_on(id),
    missed_note: missed_note(readiness.rains, clock, id),
    report: readiness.report(id).map(check => last_report(db, clock, check)),
    fit_sign: latest_sign(db, signs, :fit),
    wet_sign: latest_sign(db, signs, :wet),
    errand: errands.shown(db, user, clock.now, id),
  }
}

fn missed_note(rains: RainHistory, clock: FarmClock, id: FieldId) -> MissedNote? {
  farm_rain = try rains.newest_first.first()
  if farm_rain.fell_on(id) { return none }
  MissedNote { own_rain: rains.latest_on(id).map(rain => clock.describe(rain.value)) }
}

fn last_report(db: State, clock: FarmClock, check: Check) -> LastReport {
  report = db.reports.get(check.report_id) else panic("each check comes from a report")
  LastReport {
    when: clock.describe(check.at),
    scout: account.name_of(db, report.scout_id),
    crew: trip_checks.trip_of(db, report)?.crew_name,
    note: report.note,
  }
}

fn latest_sign(db: State, signs: [Check], condition: Condition) -> Text? {
  sign = try signs.filter(it => it.condition == condition).max_by(it => it.at)
  db.field_name(sign.field)
}
