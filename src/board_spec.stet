// What the board has to say, given the saved rows. This follows SPEC.md and NOTES.md, and calls
// none of the code that it judges, so that one slip can't change both. It isn't built into the
// server.
part board_spec_proofs

import time
import tzdata
import zone { LocalTime }
import ./farm_clock { When }
import ./readiness { Status }
import ./state { FieldId, Rain, Report, State }

// ## Which reports count

pub spec fn is_farmed(db: State, field: FieldId) -> Bool {
  db.fields.row(field) is some(saved) and not saved.is_retired
}

pub spec fn counts(db: State, report: Report) -> Bool {
  report.withdrawn_by is none and is_farmed(db, report.field_id) and not is_spoiled(db, report)
}

// It's a trip's check, and its field was rained on or found too wet while the crew was out.
pub spec fn is_spoiled(db: State, report: Report) -> Bool {
  opaque

  was_rained_on(db, report) or was_found_wet(db, report)
}

pub spec fn was_rained_on(db: State, report: Report) -> Bool {
  any _, rain in db.rains.contents() {
    fell_on(rain, report.field_id) and was_out_at(db, report, rain.ended_at)
  }
}

pub spec fn was_found_wet(db: State, report: Report) -> Bool {
  any _, wet in db.reports.contents() {
    wet.field_id == report.field_id
      and wet.condition is :wet
      and wet.withdrawn_by is none
      and was_out_at(db, report, wet.checked_at)
  }
}

// This is a trip's fit check, and `moment` is from the sending to the press, both included.
pub spec fn was_out_at(db: State, report: Report, moment: Moment) -> Bool {
  report.condition is :fit
    and report.trip_id is some(id)
    and db.trips.row(id) is some(trip)
    and trip.sent_at <= moment <= report.checked_at
}

// ## The farm's clocks

pub spec fn is_on(db: State, moment: Moment, date: time.Date) -> Bool {
  tzdata.load(db.zone) is some(clocks) and clocks.to_local(moment).date == date
}

pub spec fn is_same_day(db: State, one: Moment, other: Moment) -> Bool {
  tzdata.load(db.zone) is some(clocks) and clocks.to_local(one).date == clocks.to_local(other).date
}

// Whether the farm's clocks showed what someone typed. On the night that they change, they show
// some readings twice and others never. The zone library promises nothing of the years 0 and 9999.
pub spec fn showed(db: State, moment: Moment, typed: LocalTime) -> Bool {
  0 < typed.date.year < 9999
    and tzdata.load(db.zone) is some(clocks)
    and clocks.shows(moment, typed)
}

// A check is dated when "Just now" was said, or when the clocks first showed the typed time.
pub spec fn is_time_of_check(db: State, now: Moment, when: When, at: Moment) -> Bool {
  reading = match when {
    :just_now(said_at) => return at == min(said_at, now)
    :earlier(typed) => typed
  }

  every moment: Moment {
    if showed(db, moment, reading) { showed(db, at, reading) and at <= moment }
  }
}

// A rain's typed time is when they last showed it, or now if they're about to show it again.
pub spec fn is_time_of_rain(db: State, now: Moment, when: When, at: Moment) -> Bool {
  reading = match when {
    :just_now(said_at) => return at == min(said_at, now)
    :earlier(typed) => typed
  }

  if any later: Moment { showed(db, later, reading) and later > now } { return at == now }
  every moment: Moment {
    if showed(db, moment, reading) { showed(db, at, reading) and moment <= at }
  }
}

// ## Rains
// A rain is named by the moment that it ended.

pub spec fn is_rain(db: State, ended_at: Moment) -> Bool {
  any _, rain in db.rains.contents() { rain.ended_at == ended_at }
}

pub spec fn fell_on(rain: Rain, field: FieldId) -> Bool { not rain.missed.has(field) }

pub spec fn misses_just(rain: Rain, missed: [FieldId]) -> Bool {
  every field: FieldId { fell_on(rain, field) != missed.has(field) }
}

pub spec fn is_since_every_rain(db: State, field: FieldId, moment: Moment) -> Bool {
  every _, rain in db.rains.contents() {
    if fell_on(rain, field) { rain.ended_at < moment }
  }
}

// `rain` is none if no rain has been recorded.
pub spec fn is_latest_rain(db: State, rain: Moment?) -> Bool {
  (if rain is some(ended_at) { is_rain(db, ended_at) })
    and (every _, other in db.rains.contents() {
      rain is some(ended_at) and other.ended_at <= ended_at
    })
}

// It's the last to end of those that fell on this field.
pub spec fn is_latest_on(db: State, field: FieldId, rain: Rain) -> Bool {
  fell_on(rain, field)
    and (every _, other in db.rains.contents() {
      if fell_on(other, field) { other.ended_at <= rain.ended_at }
    })
}

// The latest rain on `field` fell on `other` too.
pub spec fn shares_latest(db: State, field: FieldId, other: FieldId) -> Bool {
  opaque

  every _, rain in db.rains.contents() {
    if is_latest_on(db, field, rain) { fell_on(rain, other) }
  }
}

// At `moment`, this rain had ended on this field, and the next to fall there hadn't begun. One with
// no hours fell for 12.
pub spec fn follows(db: State, field: FieldId, moment: Moment, rain: Moment) -> Bool {
  (any _, it in db.rains.contents() { it.ended_at == rain and fell_on(it, field) })
    and rain < moment
    and (every _, other in db.rains.contents() {
      if fell_on(other, field) {
        other.ended_at <= rain or moment < other.ended_at - 1h * (other.hours else 12)
      }
    })
}

// ## The drying order

// Whether this report is one of those that are compared on this date, after this rain.
pub spec fn is_compared(db: State, report: Report, rain: Moment, date: time.Date) -> Bool {
  counts(db, report)
    and follows(db, report.field_id, report.checked_at, rain)
    and is_on(db, report.checked_at, date)
}

// It found its field fit, and nobody found that field wet at the same time or later that day.
pub spec fn stays_fit(db: State, report: Report, rain: Moment, date: time.Date) -> Bool {
  report.condition is :fit
    and not (any _, it in db.reports.contents() {
      is_compared(db, it, rain, date)
        and it.field_id == report.field_id
        and it.condition is :wet
        and it.checked_at >= report.checked_at
    })
}

pub spec fn stays_wet(db: State, report: Report, rain: Moment, date: time.Date) -> Bool {
  report.condition is :wet
    and not (any _, it in db.reports.contents() {
      is_compared(db, it, rain, date)
        and it.field_id == report.field_id
        and it.condition is :fit
        and it.checked_at > report.checked_at
    })
}

// `first` ended the day fit. `second` ended it wet, or was still wet once the first was fit.
pub spec fn led_on(
  db: State,
  first: FieldId,
  second: FieldId,
  rain: Moment,
  date: time.Date,
) -> Bool {
  any _, wet in db.reports.contents() {
    is_compared(db, wet, rain, date)
      and wet.field_id == second
      and wet.condition is :wet
      and (any _, fit in db.reports.contents() {
        is_compared(db, fit, rain, date)
          and fit.field_id == first
          and stays_fit(db, fit, rain, date)
          and (fit.checked_at <= wet.checked_at or stays_wet(db, wet, rain, date))
      })
  }
}

pub spec fn led_after(db: State, first: FieldId, second: FieldId, rain: Moment) -> Bool {
  opaque

  any date: time.Date { led_on(db, first, second, rain, date) }
}

// A later rain has fallen on either field.
pub spec fn is_earlier_rain(db: State, first: FieldId, second: FieldId, rain: Moment) -> Bool {
  any _, later in db.rains.contents() {
    later.ended_at > rain and (fell_on(later, first) or fell_on(later, second))
  }
}

// It takes two different rains, both of them earlier ones.
pub spec fn led_twice(db: State, first: FieldId, second: FieldId) -> Bool {
  any one: Moment, other: Moment {
    one != other
      and is_earlier_rain(db, first, second, one)
      and is_earlier_rain(db, first, second, other)
      and led_after(db, first, second, one)
      and led_after(db, first, second, other)
  }
}

pub spec fn dries_before(db: State, first: FieldId, second: FieldId) -> Bool {
  opaque

  led_twice(db, first, second) and not (any rain: Moment { led_after(db, second, first, rain) })
}

// ## A field's status

pub spec fn is_current(db: State, report: Report) -> Bool {
  counts(db, report) and is_since_every_rain(db, report.field_id, report.checked_at)
}

// It's its field's last check since its rain. Of two at the same moment, the wet one stands.
pub spec fn stands(db: State, report: Report) -> Bool {
  is_current(db, report)
    and (every _, other in db.reports.contents() {
      if counts(db, other) and other.field_id == report.field_id {
        other.checked_at < report.checked_at
          or (other.checked_at == report.checked_at
            and (report.condition is :wet or other.condition is :fit))
      }
    })
}

pub spec fn is_checked(db: State, field: FieldId) -> Bool {
  any _, report in db.reports.contents() { is_current(db, report) and report.field_id == field }
}

pub spec fn is_found_fit(db: State, field: FieldId) -> Bool {
  any _, report in db.reports.contents() {
    stands(db, report) and report.field_id == field and report.condition is :fit
  }
}

pub spec fn passes_signs(db: State, faster: FieldId, slower: FieldId) -> Bool {
  dries_before(db, faster, slower) and shares_latest(db, faster, slower)
}

pub spec fn has_fit_sign(db: State, field: FieldId) -> Bool {
  any _, report in db.reports.contents() {
    stands(db, report) and report.condition is :fit and passes_signs(db, field, report.field_id)
  }
}

pub spec fn has_wet_sign(db: State, now: Moment, field: FieldId) -> Bool {
  any _, report in db.reports.contents() {
    stands(db, report)
      and report.condition is :wet
      and is_same_day(db, report.checked_at, now)
      and passes_signs(db, report.field_id, field)
  }
}

pub spec fn status(db: State, now: Moment, field: FieldId) -> Status {
  opaque

  if is_checked(db, field) {
    return if is_found_fit(db, field) { :fit } else { :wet }
  }

  match (has_fit_sign(db, field), has_wet_sign(db, now, field)) {
    (true, false) => :probably_fit
    (false, true) => :probably_wet
    else => :unknown
  }
}

pub spec fn may_send_crew(db: State, now: Moment, field: FieldId) -> Bool {
  status(db, now, field) is :fit | :probably_fit
}

// Whether a change lets a crew be sent to a field that it couldn't go to before.
pub spec fn opens(before: State, after: State, now: Moment, field: FieldId) -> Bool {
  may_send_crew(after, now, field) and not may_send_crew(before, now, field)
}

pub spec fn opens_only(before: State, after: State, now: Moment, agreed: [FieldId]) -> Bool {
  every field: FieldId {
    if opens(before, after, now, field) { agreed.has(field) }
  }
}

// ## Harms
// These are said of the rows again, in case the definition of a status has a slip.

// No crew can be sent to a field unless someone has found it, or one that dries after it, fit since
// every rain that fell on it, and its latest didn't miss the field that was checked. Nor can one go
// to a retired field, or to one that nobody has found fit since it was last found wet. A crew's
// work is only since a rain or a wet check if the crew was sent after it.
pub proof fn no_crew_in_the_mud(db: State, now: Moment, field: FieldId) {
  require may_send_crew(db, now, field)

  claim db.fields.row(field)?.is_retired == false
  claim any _, fit in db.reports.contents() {
    fit.condition is :fit
      and fit.withdrawn_by is none
      and (every _, rain in db.rains.contents() {
        rain.missed.has(field) or is_wholly_after(db, fit, rain.ended_at)
      })
      and (every _, rain in db.rains.contents() {
        if is_latest_on(db, field, rain) { not rain.missed.has(fit.field_id) }
      })
      and (fit.field_id == field or dries_before(db, field, fit.field_id))
  }

  claim every _, wet in db.reports.contents() {
    if wet.field_id == field
        and wet.condition is :wet
        and wet.withdrawn_by is none
        and (every _, rain in db.rains.contents() {
          rain.missed.has(field) or wet.checked_at > rain.ended_at
        }) {
      any _, fit in db.reports.contents() {
        fit.field_id == field
          and fit.condition is :fit
          and fit.withdrawn_by is none
          and is_wholly_after(db, fit, wet.checked_at)
      }
    }
  }

  prove is_found_fit(db, field) or has_fit_sign(db, field)
  prove every _, sign in db.reports.contents() {
    if is_current(db, sign) and sign.condition is :fit and shares_latest(db, field, sign.field_id) {
      (every _, rain in db.rains.contents() {
        if fell_on(rain, field) { is_wholly_after(db, sign, rain.ended_at) }
      })
        and (every _, rain in db.rains.contents() {
          if is_latest_on(db, field, rain) { not rain.missed.has(sign.field_id) }
        })
    }
  } by {
    sign_is_since_the_rain(db, field, sign)
  }
}

spec fn is_wholly_after(db: State, report: Report, moment: Moment) -> Bool {
  report.checked_at > moment
    and (if report.trip_id is some(id) and db.trips.row(id) is some(trip) { trip.sent_at > moment })
}

// Checks from before a rain on their own field, however many are entered or withdrawn and however
// late, make no difference to which fields are fit.
pub proof fn old_checks_mark_nothing_fit(before: State, after: State, now: Moment, field: FieldId) {
  require identical(after.fields, before.fields) and identical(after.rains, before.rains)
  require were_sent_alike(before, after)
  require every id: Text {
    after.reports.row(id) == before.reports.row(id)
      or ((if before.reports.row(id) is some(was) { has_rained_since(before, was) })
        and (if after.reports.row(id) is some(saved) { has_rained_since(before, saved) }))
  }

  claim (status(after, now, field) is :fit) == (status(before, now, field) is :fit)

  prove every report: Report {
    if is_since_every_rain(before, report.field_id, report.checked_at) {
      is_spoiled(after, report) == is_spoiled(before, report)
    }
  } by {
    old_checks_spoil_nothing(before, after, report)
    old_checks_spoil_nothing(after, before, report)
  }

  prove every report: Report { is_current(after, report) == is_current(before, report) }
  prove every id, report in after.reports.contents() {
    if is_current(after, report) { before.reports.row(id) == report }
  }

  prove every id, report in before.reports.contents() {
    if is_current(before, report) { after.reports.row(id) == report }
  }

  prove every report: Report { stands(after, report) == stands(before, report) }
  prove is_checked(after, field) == is_checked(before, field)
  prove is_found_fit(after, field) == is_found_fit(before, field)
}

spec fn were_sent_alike(one: State, other: State) -> Bool {
  every id: Text { one.trips.row(id)?.sent_at == other.trips.row(id)?.sent_at }
}

spec fn has_rained_since(db: State, report: Report) -> Bool {
  any _, rain in db.rains.contents() {
    not rain.missed.has(report.field_id) and report.checked_at <= rain.ended_at
  }
}

// Checks that were made while a rain fell on their field, by its own hours or else by 12, never
// teach the order or undo it, however many are entered or withdrawn.
pub proof fn checks_in_the_rain_teach_nothing(
  before: State,
  after: State,
  first: FieldId,
  second: FieldId,
) {
  require identical(after.fields, before.fields) and identical(after.rains, before.rains)
  require after.zone == before.zone and were_sent_alike(before, after)
  require every id: Text {
    after.reports.row(id) == before.reports.row(id)
      or ((if before.reports.row(id) is some(was) { was_raining(before, was) })
        and (if after.reports.row(id) is some(saved) { was_raining(before, saved) }))
  }

  claim dries_before(after, first, second) == dries_before(before, first, second)

  prove every report: Report, rain: Moment {
    if follows(before, report.field_id, report.checked_at, rain) {
      is_spoiled(after, report) == is_spoiled(before, report)
    }
  } by {
    checks_in_the_rain_spoil_nothing(before, after, report, rain)
    checks_in_the_rain_spoil_nothing(after, before, report, rain)
  }

  prove compare_the_same(before, after) and compare_the_same(after, before)
  prove every one: FieldId, other: FieldId, rain: Moment {
    led_after(after, one, other, rain) == led_after(before, one, other, rain)
  } by {
    lead_stays(before, after, one, other, rain)
    lead_stays(after, before, one, other, rain)
  }
}

// Checks that follow different rains neither teach the order nor undo it. Both take a lead, and
// every lead rests on a fit check and a wet one that had the same rain, with none on either since.
pub proof fn leads_share_a_rain(db: State, first: FieldId, second: FieldId, ended_at: Moment) {
  require led_after(db, first, second, ended_at)

  claim any _, fit in db.reports.contents() {
    fit.field_id == first
      and fit.condition is :fit
      and was_last_before(db, ended_at, fit)
      and (any _, wet in db.reports.contents() {
        wet.field_id == second
          and wet.condition is :wet
          and was_last_before(db, ended_at, wet)
          and is_same_day(db, fit.checked_at, wet.checked_at)
      })
  }

  prove every report: Report {
    if follows(db, report.field_id, report.checked_at, ended_at) {
      was_last_before(db, ended_at, report)
    }
  }
}

spec fn was_last_before(db: State, ended_at: Moment, report: Report) -> Bool {
  (any _, rain in db.rains.contents() {
    rain.ended_at == ended_at and not rain.missed.has(report.field_id)
  })
    and ended_at < report.checked_at
    and (every _, other in db.rains.contents() {
      if ended_at < other.ended_at <= report.checked_at { other.missed.has(report.field_id) }
    })
}

spec fn was_raining(db: State, report: Report) -> Bool {
  any _, rain in db.rains.contents() {
    not rain.missed.has(report.field_id)
      and 0s
        <= rain.ended_at - report.checked_at
        <= (if rain.hours is some(hours) { 1h * hours } else { 12h })
  }
}
