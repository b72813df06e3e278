// What the board has to say, given the saved rows. This follows SPEC.md and NOTES.md, and calls
// none of the code that it judges, so that one slip can't change both. It isn't built into the
// server.
import time
import tzdata
import ./state { FieldId, Rain, Report, State }

// ## Which reports count

pub spec fn is_farmed(db: State, field: FieldId) -> Bool {
  db.fields.row(field) is some(saved) and not saved.is_retired
}

pub spec fn counts(db: State, report: Report) -> Bool {
  report.withdrawn_by is none and is_farmed(db, report.field_id)
}

pub spec fn is_on(db: State, moment: Moment, date: time.Date) -> Bool {
  tzdata.load(db.zone) is some(zone) and zone.to_local(moment).date == date
}

// ## Rains
// A rain is named by the moment that it ended.

pub spec fn is_rain(db: State, ended_at: Moment) -> Bool {
  any _, rain in db.rains.contents() { rain.ended_at == ended_at }
}

pub spec fn is_since_every_rain(db: State, moment: Moment) -> Bool {
  every _, rain in db.rains.contents() { rain.ended_at < moment }
}

// `rain` is none if no rain has been recorded.
pub spec fn is_latest_rain(db: State, rain: Moment?) -> Bool {
  (if rain is some(ended_at) { is_rain(db, ended_at) })
    and (every _, other in db.rains.contents() {
      rain is some(ended_at) and other.ended_at <= ended_at
    })
}

// At `moment`, this rain had ended and the next hadn't begun.
pub spec fn follows(db: State, moment: Moment, rain: Moment) -> Bool {
  is_rain(db, rain)
    and rain < moment
    and (every _, other in db.rains.contents() {
      other.ended_at <= rain or moment < other.ended_at - 1h * (other.hours else 0)
    })
}
