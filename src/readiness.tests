import ./testing/plain_checks { check, readiness_from, taught, today, yesterday }

// Returns the statuses of fields 1 to 4, which dry in that order, and of 5, which is new.
fn statuses_after(new_checks: [Check], missed: [FieldId] = []) -> List<Status> {
  readiness = readiness_from(new_checks + taught([1, 2, 3, 4]), missed)
  [1, 2, 3, 4, 5].map(field => readiness.status(field))
}

test "one check marks the fields that dry before it, or those that dry after" {
  expect statuses_after([]).all(status => status is :unknown)
  expect statuses_after([check(3, :fit, today)])
    == [:probably_fit, :probably_fit, :fit, :unknown, :unknown]
  expect statuses_after([check(2, :wet, today)])
    == [:unknown, :wet, :probably_wet, :probably_wet, :unknown]
}

test "yesterday's fit check still marks other fields, but its wet one doesn't" {
  expect statuses_after([check(2, :fit, yesterday), check(3, :wet, yesterday)])
    == [:probably_fit, :fit, :wet, :unknown, :unknown]
}

test "a report outranks an inference, even if it's older" {
  expect statuses_after([check(1, :wet, yesterday), check(3, :fit, today)])[0] is :wet
  expect statuses_after([check(4, :fit, yesterday), check(3, :wet, today)])[3] is :fit
}

test "a check from before the rain, or as it ended, marks nothing" {
  expect statuses_after([check(4, :fit, each(503, 504))]).all(status => status is :unknown)
}

test "a field's last check stands, whichever is entered last, and a tie is wet" {
  (early, late) = (check(5, :wet, today), check(5, :fit, today + 1))
  expect statuses_after([early, late])[4] is :fit and statuses_after([late, early])[4] is :fit
  tied = check(5, :fit, today)
  expect statuses_after([early, tied])[4] is :wet and statuses_after([tied, early])[4] is :wet
}

test "a field with signs both ways is unknown" {
  expect statuses_after([check(1, :wet, today), check(3, :fit, today)])
    == [:wet, :unknown, :fit, :probably_wet, :unknown]
}

test "a field that the rain missed keeps its check, which marks none that it fell on" {
  expect statuses_after([check(3, :fit, 400)], missed: [2, 3])
    == [:unknown, :probably_fit, :fit, :unknown, :unknown]
}

test "a sign passes only if the faster field's latest rain fell on the slower" {
  expect statuses_after([check(3, :fit, today)], missed: [2, 3])[..2] == [:unknown, :probably_fit]
  expect statuses_after([check(3, :fit, today)], missed: [2])[..2] == [:probably_fit, :probably_fit]
  expect statuses_after([check(2, :wet, today)], missed: [3])[2..4] == [:unknown, :probably_wet]
  expect statuses_after([check(2, :wet, today)], missed: [2, 3])[2..4]
    == [:probably_wet, :probably_wet]
}
