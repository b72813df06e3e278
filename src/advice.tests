import ./checks { Check, Condition }
import ./state { Rain }
import ./testing/plain_checks {
  check, hour, rain_at, readiness_with_rains, readiness_from, taught, today, yesterday,
}

const six_fields = [1, 2, 3, 4, 5, 6]

// Fields 1 to 5 dry in that order, and 6 is new.
fn visits_after(new_checks: [Check]) -> List<Visit> {
  ranked_visits(readiness_from(new_checks + taught([1, 2, 3, 4, 5])), six_fields)
}

test "the first visit is to the middle of the order" {
  visits = visits_after([])
  expect visits[0] == Visit { field: 3, if_fit: [3, 1, 2], if_wet: [3, 4, 5] }
  expect visits.map(visit => visit.field) == [3, 2, 4, 1, 5, 6]
}

test "of visits that are sure to settle as many, one that could settle more comes first" {
  visits = ranked_visits(readiness_from(taught([1, 2, 3, 4, 5])), six_fields.reversed())
  expect visits.map(visit => visit.field) == [3, 4, 2, 5, 1, 6]
}

test "the next visit is to the middle of what's left" {
  expect visits_after([check(2, :fit, today)])[0]
    == Visit { field: 4, if_fit: [4, 3], if_wet: [4, 5] }
}

test "no visit is suggested once every field has an answer" {
  expect visits_after([check(2, :fit, today), check(3, :wet, today), check(6, :wet, today)]) == []
  expect ranked_visits(readiness_from([]), []) == []
}

test "yesterday's wet field is worth another visit, and so is one with mixed signs" {
  expect visits_after([check(4, :wet, yesterday), check(3, :fit, yesterday)])[0]
    == Visit { field: 4, if_fit: [4], if_wet: [4, 5] }
  expect visits_after([check(1, :wet, today), check(3, :fit, today)]).map(it => it.field) == [2, 6]
}

test "a visit doesn't count a slower field if finding this one wet would undo their order" {
  // Field 3 was fit, and has since had a shower that missed 1 and 2.
  (fit_at, was_wet_later) = each((yesterday, false), (today - 6, false), (today - 6, true))
  var all = taught([1, 2, 3, 4]) + [check(3, :fit, fit_at)]
  if was_wet_later { all.push(check(3, :wet, fit_at + 1)) }
  rains = [rain_at(0), rain_at(168), rain_at(504), Rain { ..rain_at(today, [1, 2]), hours: 1 }]
  readiness = readiness_with_rains(all, rains)
  if_wet = ranked_visits(readiness, six_fields).first_where(it => it.field == 2)?.if_wet
  expect if_wet == (if fit_at == yesterday or was_wet_later { [2, 3, 4] } else { [2, 4] })
}

// ## Against trying every visit

type SomeField = Int where 1 <= it <= 6

fn open_fields(all: [Check], missed: [FieldId]) -> List<FieldId> {
  readiness = readiness_from(all, missed)
  six_fields.filter(field => {
    is_old = readiness.report(field) is some(report) and report.at < hour(today)
    readiness.status(field) is :unknown or (readiness.status(field) is :wet and is_old)
  })
}

fn settled_by(all: [Check], missed: [FieldId], field: FieldId, found: Condition) -> List<FieldId> {
  still_open = open_fields(all + [check(field, found, today + 1)], missed)
  open_fields(all, missed).filter(other => not still_open.has(other))
}

test "each visit settles what it says, and no other would settle more" (
  lessons: [SomeField; 5],
  drawn: List<(SomeField, Condition, Bool)>,
  is_missed: [Bool; 6],
) {
  is_partial = each(false, true)
  missed = six_fields.filter(field => is_partial and is_missed[field - 1])

  // Few checks leave more to settle, and any state of the board can be reached with six.
  new_checks = drawn[..drawn.size % 7].map(((field, condition, is_old)) => {
    check(field, condition, if is_old { yesterday } else { today })
  })

  all = taught(Set.of(lessons).keys()) + new_checks
  visits = ranked_visits(readiness_from(all, missed), six_fields)
  for visit in visits {
    expect visit.if_fit.sorted() == settled_by(all, missed, visit.field, :fit)
    expect visit.if_wet.sorted() == settled_by(all, missed, visit.field, :wet)
  }

  sure_counts = six_fields.map(field => {
    min(settled_by(all, missed, field, :fit).size, settled_by(all, missed, field, :wet).size)
  })

  expect (visits.first()?.settles_at_least() else 0) == (sure_counts.max() else 0)
}
