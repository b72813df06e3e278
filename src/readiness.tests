import ./drying { check, hour, order_after, rain_at }

// The latest rain ends at hour 504, which is a midnight. Today is the second day after it.
pub const yesterday = 512
pub const today = 536

// Teaches that each of these fields dries before all those that follow it.
pub fn taught(fields: [FieldId]) -> List<Check> {
  var lessons = List<Check>()
  for rain in [0, 168] {
    for day in 1..fields.size {
      for i, field in fields {
        lessons.push(check(field, if i < day { :fit } else { :wet }, rain + day * 24 + 8))
      }
    }
  }

  lessons
}

pub fn readiness_from(all: [Check], missed: [FieldId] = []) -> Readiness {
  rains = [rain_at(0), rain_at(168), rain_at(336), rain_at(504, missed)]
  Readiness(all, time.date(hour(today)), order_after(all, rains))
}

// Returns the statuses of fields 1 to 4, which dry in that order, and of 5, which is new.
fn statuses(new_checks: [Check], missed: [FieldId] = []) -> List<Status> {
  readiness = readiness_from(new_checks + taught([1, 2, 3, 4]), missed)
  [1, 2, 3, 4, 5].map(field => readiness.status(field))
}

test "one check marks the fields that dry before it, or those that dry after" {
  expect statuses([]).all(status => status is :unknown)
  expect statuses([check(3, :fit, today)])
    == [:probably_fit, :probably_fit, :fit, :unknown, :unknown]
  expect statuses([check(2, :wet, today)])
    == [:unknown, :wet, :probably_wet, :probably_wet, :unknown]
}

test "yesterday's fit check still marks other fields, but its wet one doesn't" {
  expect statuses([check(2, :fit, yesterday), check(3, :wet, yesterday)])
    == [:probably_fit, :fit, :wet, :unknown, :unknown]
}

test "a report outranks an inference, even if it's older" {
  expect statuses([check(1, :wet, yesterday), check(3, :fit, today)])[0] is :wet
  expect statuses([check(4, :fit, yesterday), check(3, :wet, today)])[3] is :fit
}

test "a check from before the rain, or as it ended, marks nothing" {
  expect statuses([check(4, :fit, each(503, 504))]).all(status => status is :unknown)
}

test "a field's last check stands, whichever is entered last, and a tie is wet" {
  (early, late) = (check(5, :wet, today), check(5, :fit, today + 1))
  expect statuses([early, late])[4] is :fit and statuses([late, early])[4] is :fit
  tied = check(5, :fit, today)
  expect statuses([early, tied])[4] is :wet and statuses([tied, early])[4] is :wet
}

test "a field with signs both ways is unknown" {
  expect statuses([check(1, :wet, today), check(3, :fit, today)])
    == [:wet, :unknown, :fit, :probably_wet, :unknown]
}

test "a field that the rain missed keeps its check, which marks none that it fell on" {
  expect statuses([check(3, :fit, 400)], missed: [2, 3])
    == [:unknown, :probably_fit, :fit, :unknown, :unknown]
}

test "a sign passes only if the faster field's latest rain fell on the slower" {
  expect statuses([check(3, :fit, today)], missed: [2, 3])[..2] == [:unknown, :probably_fit]
  expect statuses([check(3, :fit, today)], missed: [2])[..2] == [:probably_fit, :probably_fit]
  expect statuses([check(2, :wet, today)], missed: [3])[2..4] == [:unknown, :probably_wet]
  expect statuses([check(2, :wet, today)], missed: [2, 3])[2..4] == [:probably_wet, :probably_wet]
}
