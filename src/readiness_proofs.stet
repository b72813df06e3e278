// What's proved about a field's status, for any checks in any order. None of this is built into the
// server.
part of readiness

// A field that has been checked since the rain shows what its last check found, whatever the others
// suggest.
pub proof fn report_outranks_inference(
  all: [Check],
  today: time.Date,
  rains: RainHistory,
  order: DryingOrder,
  field: FieldId,
) {
  spec status = Readiness(all, today, rains, order).status(field)
  claim (status is :fit | :wet) == is_checked(all, rains, field)
  claim if status is :fit | :wet {
    any check in all { check.field == field and stands(all, rains, check) }
  }

  claim every check in all {
    if check.field == field and stands(all, rains, check) {
      status == (if check.condition is :fit { Status.fit } else { Status.wet })
    }
  }
}

// Any other field is marked exactly when its signs all point one way.
pub proof fn inference_follows_the_order(
  all: [Check],
  today: time.Date,
  rains: RainHistory,
  order: DryingOrder,
  field: FieldId,
) {
  require not is_checked(all, rains, field)
  require every one in all {
    every other in all {
      if one.at == other.at { one.day == other.day }
    }
  }

  spec slower_is_fit = any check in all {
    stands(all, rains, check)
      and check.condition is :fit
      and do_signs_pass(rains, order, field, check.field)
  }

  spec faster_is_wet_today = any check in all {
    stands(all, rains, check)
      and check.condition is :wet
      and check.day == today
      and do_signs_pass(rains, order, check.field, field)
  }

  spec status = Readiness(all, today, rains, order).status(field)
  claim (status is :probably_fit) == (slower_is_fit and not faster_is_wet_today)
  claim (status is :probably_wet) == (faster_is_wet_today and not slower_is_fit)
}

pub spec fn do_signs_pass(
  rains: RainHistory,
  order: DryingOrder,
  faster: FieldId,
  slower: FieldId,
) -> Bool {
  order.dries_before(faster, slower) and rains.shares_latest(faster, slower)
}

pub spec fn is_after(rains: RainHistory, check: Check) -> Bool {
  if rains.latest_on(check.field)?.value is some(ended_at) { check.at > ended_at }
}

pub spec fn is_checked(all: [Check], rains: RainHistory, field: FieldId) -> Bool {
  any check in all { check.field == field and is_after(rains, check) }
}

// A check stands if it's since the rain, and no other of its field is later, or is as late and wet
// where it's fit.
pub spec fn stands(all: [Check], rains: RainHistory, check: Check) -> Bool {
  is_after(rains, check)
    and (every other in all {
      if other.field == check.field { is_as_final(check, other) }
    })
}

pub spec fn is_as_final(check: Check, other: Check) -> Bool {
  check.at > other.at
    or (check.at == other.at and (check.condition is :wet or other.condition is :fit))
}

spec fn are_last_checks(last: Map<FieldId, Check>, all: [Check], rains: RainHistory) -> Bool {
  (every field, check in last {
    check.field == field and all.has(check) and is_after(rains, check)
  })
    and (every check in all {
      if is_after(rains, check) {
        last.get(check.field) is some(kept) and is_as_final(kept, check)
      }
    })
}
