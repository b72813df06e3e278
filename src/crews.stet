// The farm's crews, and their trips to fields.
import calls { Seen }
import fields
import server/backend { Now, Staff, Tx, User }
import ./account
import ./board_spec
import ./checks
import ./errands
import ./farm_clock { FarmClock }
import ./farm_fields
import ./readiness { Readiness, Status }
import ./state { Ending, FieldId, Job, Name, Outcome, Report, State, Trip, name_key }
import ./survey
import ./trip_checks { Spoiler }

pub data ShownTrip {
  key id: Text,
  crew: Text,
  field_id: FieldId,
  field: Text,
  job: Job,
  sent_at: Moment,
  sent: Text,
  sent_by: Text,
  status_when_sent: Status,
  outcome: Outcome?,
}

pub ShownTrip is fields.Fields

// A trip that's under way. It's at risk if its field is no longer fit or probably fit.
pub data Posting { trip: ShownTrip, status: Status, is_at_risk: Bool }
pub data ShownCrew { key id: Text, name: Text, posting: Posting? }

// A field as the manager saw it when they chose to send a crew there.
pub data Destination { field_id: FieldId, status: Status }

fn ShownTrip.new(db: State, clock: FarmClock, id: Str, trip: Trip) -> ShownTrip {
  ShownTrip {
    id,
    crew: trip.crew_name,
    field_id: trip.field_id,
    field: db.field_name(trip.field_id),
    job: trip.job,
    sent_at: trip.sent_at,
    sent: clock.describe(trip.sent_at),
    sent_by: account.name_of(db, trip.manager_id),
    status_when_sent: if trip.was_inferred { :probably_fit } else { :fit },
    outcome: trip.ending?.outcome,
  }
}

// Each crew that's out is shown with its field's status, and is at risk just when no crew could be
// sent there.
pub spec fn are_right(shown: [ShownCrew], db: State, now: Moment) -> Bool {
  (every crew in shown {
    if crew.posting is some(posting) {
      posting.status == board_spec.status(db, now, posting.trip.field_id)
        and posting.is_at_risk != board_spec.may_send_crew(db, now, posting.trip.field_id)
    }
  })
    and (every _, trip in db.trips.contents() {
      if trip.ending is none and db.crews.row(trip.crew_id) is not none {
        any crew in shown {
          crew.id == trip.crew_id and crew.posting?.trip.field_id == trip.field_id
        }
      }
    })
}

pub fn shown_crews(db: State, readiness: Readiness, clock: FarmClock) -> List<ShownCrew> {
  proved require survey.is_true_to(readiness, db, clock.now)
  claim are_right(result, db, clock.now)

  db.crews.all().to_list().map(((id, name)) => {
    ShownCrew { id, name, posting: posting_of(db, readiness, clock, id) }
  })
}

fn posting_of(db: State, readiness: Readiness, clock: FarmClock, crew_id: Str) -> Posting? {
  claim every _, trip in db.trips.contents() {
    if trip.ending is none and trip.crew_id == crew_id { result?.trip.field_id == trip.field_id }
  }

  (trip_id, trip) = try db.trips.find(it => it.crew_out, crew_id)
  status = readiness.status(trip.field_id)
  Posting {
    trip: ShownTrip(db, clock, trip_id, trip),
    status,
    is_at_risk: not status.is_workable(),
  }
}

export query list(_: User, db: State, now: Now) -> List<ShownCrew> {
  claim succeeds and are_right(result, db, now)

  shown_crews(db, survey.readiness(db, now), db.clock(now))
}

export query recent_trips(_: User, db: State, now: Now) -> List<ShownTrip> {
  clock = db.clock(now)
  db.trips.all().reversed().limit(200).to_list().map(((id, trip)) => ShownTrip(db, clock, id, trip))
}

export mutation add(_: Staff, edit db: State, edit tx: Tx, name: Name) {
  key = name_key(name)
  if db.crews.all().values().first_where(it => name_key(it) == key) is some(other) {
    fail calls.invalid("There's already a crew called {other}.", field: "name")
  }

  db.crews.insert(tx.new_id(), name)
}

export mutation remove(_: Staff, edit db: State, id: Text) {
  check_is_free(db, id)
  db.crews.remove(id)
}

export mutation send(
  _: Staff,
  edit db: State,
  edit tx: Tx,
  seen: Seen<Destination>,
  crew_id: Text,
  job: Job,
) {
  spec is_as_seen = seen.value.status == board_spec.status(old db, old tx.now, seen.value.field_id)
  spec is_free = (old db).crews.row(crew_id) is not none
    and (every _, it in (old db).trips.contents() {
      it.crew_id != crew_id or it.ending is not none
    })

  // This says when it's accepted too, since refusing every crew would also keep the rules.
  claim succeeds
    == (board_spec.may_send_crew(old db, old tx.now, seen.value.field_id)
      and is_as_seen
      and is_free)
  claim if succeeds {
    any _, it in db.trips.contents() {
      it.crew_id == crew_id and it.field_id == seen.value.field_id and it.ending is none
    }
  }

  field_id = seen.value.field_id
  field = farm_fields.find_farmed(db, field_id)
  status = survey.readiness(db, tx.now).status(field_id)
  if not status.is_workable() {
    fail calls.invalid("No crew can go to {field.name}, since it isn't fit or probably fit now.")
  }

  seen.check_unchanged(Destination { field_id, status })
  crew_name = db.crews.get(crew_id) else fail calls.invalid("That crew has been removed.")
  check_is_free(db, crew_id)
  trip = Trip {
    crew_id,
    crew_name,
    field_id,
    job,
    sent_at: tx.now,
    manager_id: tx.user_id,
    was_inferred: status is :probably_fit,
  }

  db.trips.insert(tx.new_id(), trip)
}

// This takes the trip and not the crew, so a late press can't end the crew's next one. It goes by
// `pressed_at`, since a call that's held up would otherwise put the crew's check after a rain or a
// wet report that came meanwhile. If that check doesn't count, this returns why.
export mutation end_trip(
  _: Staff,
  edit db: State,
  edit tx: Tx,
  id: Text,
  outcome: Outcome,
  pressed_at: Moment,
) -> Spoiler? {
  spec was = (old db).trips.row(id)
  claim succeeds == (was is some(out) and out.ending is none)
  claim if succeeds { db.trips.row(id)?.ending?.outcome == outcome }
  claim if fails or outcome is :called_back { identical(db.reports, (old db).reports) }
  claim if succeeds and outcome is :finished and was is some(out) {
    any report_id, saved in db.reports.contents() {
      (old db).reports.row(report_id) is none
        and db.reports.differs_only_at((old db).reports, report_id)
        and saved.trip_id == id
        and saved.field_id == out.field_id
        and saved.condition is :fit
        and saved.scout_id == old tx.user_id
        and saved.withdrawn_by is none
        and (if out.sent_at <= pressed_at <= old tx.now { saved.checked_at == pressed_at })
        and (result is not none) == board_spec.is_spoiled(db, saved)
        and (result is some(:rain)) == board_spec.was_rained_on(db, saved)
    }
  }

  // However late the call arrives, it adds no check from after a rain that followed the press.
  claim every report_id, saved in db.reports.contents() {
    if (old db).reports.row(report_id) is none and was is some(out) {
      saved.checked_at <= pressed_at or saved.checked_at <= out.sent_at
    }
  }

  trip = db.trips.get(id) else fail calls.not_found("There's no such trip.")
  if trip.ending is not none { fail calls.invalid("Someone has already ended that trip.") }
  at = min(max(pressed_at, trip.sent_at), tx.now)  // A page's clock may be a little off.
  db.trips.put(id, Trip { ..trip, ending: Ending { at, outcome } })
  if outcome is :called_back { return none }

  // A crew that has worked a field has tested its ground.
  check = Report {
    field_id: trip.field_id,
    condition: :fit,
    checked_at: at,
    entered_at: tx.now,
    scout_id: tx.user_id,
    trip_id: id,
  }

  add_check(edit db, tx.new_id(), check)
  trip_checks.spoiler(db, check)
}

// As with a scout's report, one from before the field's latest rain doesn't affect an errand there.
fn add_check(edit db: State, id: Text, check: Report) {
  is_since_rain = checks.is_since(db.latest_rain_on(check.field_id), check.checked_at)
  db.reports.insert(id, check)
  if is_since_rain { errands.note_trip_check(edit db, check.field_id, id) }
}

fn check_is_free(db: State, crew_id: Str) {
  (_, trip) = db.trips.find(it => it.crew_out, crew_id) else return
  field = db.field_name(trip.field_id)
  fail calls.invalid("{trip.crew_name} is at {field}. End that trip first.")
}
