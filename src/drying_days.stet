// Sorts checks into the days on which they can be compared.
import time
import ./checks { Check }
import ./state { FieldId, Rain }

// The checks of one date that followed the same rain. `rain` is when that ended.
pub data Day { rain: Moment, date: time.Date, checks: List<Check> }

// Returns when the rain that a check followed had ended. Only those on its own field count. It's
// none before the first, and while one was falling, since a field that's wet then says nothing
// about how it dries.
pub fn rain_before(rains: [Rain], field: FieldId, checked_at: Moment) -> Moment? {
  claim every rain: Moment { (result == rain) == follows(rains, field, checked_at, rain) }

  var latest: Moment? = none
  for done, rain in rains {
    invariant if latest is some(ended_at) {
      follows(rains[..done], field, checked_at, ended_at)
    } else {
      every it in rains[..done] { it.missed.has(field) or checked_at < it.began_at() }
    }

    if not rain.fell_on(field) { continue }
    if rain.ended_at < checked_at {
      latest = max(latest else rain.ended_at, rain.ended_at)
    } else if rain.began_at() <= checked_at {
      return none
    }
  }

  latest
}

pub fn group(all: [Check], rains: [Rain]) -> List<Day> {
  claim are_days_of(result, all, rains)

  var days = Map<(Moment, time.Date), Day>()
  for done, check in all {
    invariant every key, day in days {
      key == (day.rain, day.date) and is_whole(day, all[..done], rains)
    }

    invariant every it in all[..done] {
      every rain: Moment {
        if follows(rains, it.field, it.at, rain) { days.has((rain, it.day)) }
      }
    }

    rain = rain_before(rains, check.field, check.at) else continue
    days.get_or_insert((rain, check.day), Day { rain, date: check.day, checks: [] }).checks
      .push(check)
  }

  days.values()
}

// This is board_spec.follows for a plain list of rains.
pub spec fn follows(rains: [Rain], field: FieldId, moment: Moment, rain: Moment) -> Bool {
  (any it in rains { it.ended_at == rain and not it.missed.has(field) })
    and rain < moment
    and (every other in rains {
      other.missed.has(field)
        or other.ended_at <= rain
        or moment < other.ended_at - 1h * (other.hours else 12)
    })
}

// Each day has just its own checks, and every check that followed a rain has its day.
pub spec fn are_days_of(days: [Day], all: [Check], rains: [Rain]) -> Bool {
  (every day in days { is_whole(day, all, rains) })
    and (every check in all {
      every rain: Moment {
        if follows(rains, check.field, check.at, rain) {
          any day in days { day.rain == rain and day.date == check.day }
        }
      }
    })
}

pub spec fn is_whole(day: Day, all: [Check], rains: [Rain]) -> Bool {
  every check: Check {
    day.checks.has(check)
      == (all.has(check)
        and check.day == day.date
        and follows(rains, check.field, check.at, day.rain))
  }
}
