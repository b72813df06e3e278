// Sorts checks into the days on which they can be compared.
import time
import ./checks { Check }
import ./state { Rain }

// The checks of one date that followed the same rain. `rain` is when that ended.
pub data Day { rain: Moment, checks: List<Check> }

// Returns when the rain that a check followed had ended. It's none before the first rain, and while
// one was falling, since a field that's wet then says nothing about how it dries.
pub fn rain_before(rains: [Rain], checked_at: Moment) -> Moment? {
  var latest: Moment? = none
  for rain in rains {
    if rain.ended_at < checked_at {
      latest = max(latest else rain.ended_at, rain.ended_at)
    } else if rain.ended_at - 1h * (rain.hours else 0) <= checked_at {
      return none
    }
  }

  latest
}

pub fn group(all: [Check], rains: [Rain]) -> List<Day> {
  var days = Map<(Moment, time.Date), Day>()
  for check in all {
    rain = rain_before(rains, check.at) else continue
    days.get_or_insert((rain, check.day), Day { rain, checks: [] }).checks.push(check)
  }

  days.values()
}
