// Checks and rains as plain values, for tests that need no server. They count time in hours from a
// midnight, and keep the farm in UTC.
import time
import ../checks { Check, Condition }
import ../drying { DryingOrder }
import ../drying_days
import ../rain_history { RainHistory }
import ../readiness { Readiness }
import ../state { FieldId, Rain }

pub type FewHours = Int where 1 <= it <= 24

pub fn hour(count: Int) -> Moment { Moment.epoch() + 1h * count }

pub fn check(field: FieldId, condition: Condition, at: Int) -> Check {
  Check { report_id: "", field, condition, at: hour(at), day: time.date(hour(at)) }
}

pub fn rain_at(at: Int, missed: [FieldId] = []) -> Rain {
  Rain { ended_at: hour(at), missed: Set.of(missed) }
}

pub fn order_after(all: [Check], rains: [Rain]) -> DryingOrder {
  drying.learn(drying_days.group(all, rains), RainHistory(rains))
}

// The latest rain ends at hour 504, which is a midnight. Today is the second day after it.
pub const yesterday = 512
pub const today = 536

// Teaches that each of these fields dries before all those that follow it.
pub fn taught(fields: [FieldId]) -> List<Check> {
  var lessons = List<Check>()
  for rain in [0, 168] {
    for day in 1..fields.size {
      for i, field in fields {
        lessons.push(check(field, if i < day { :fit } else { :wet }, rain + day * 24 + 8))
      }
    }
  }

  lessons
}

pub fn readiness_from(all: [Check], missed: [FieldId] = []) -> Readiness {
  readiness_with_rains(all, [rain_at(0), rain_at(168), rain_at(336), rain_at(504, missed)])
}

pub fn readiness_with_rains(all: [Check], rains: [Rain]) -> Readiness {
  Readiness(all, time.date(hour(today)), RainHistory(rains), order_after(all, rains))
}
