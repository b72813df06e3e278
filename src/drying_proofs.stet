// What's proved about the drying order. None of this is built into the server.
part of drying

// One field is said to dry before another exactly when it has done so after two different rains,
// neither of them the latest on either field, and the reverse has never been seen.
pub proof fn twice_and_never_the_reverse(
  days: [Day],
  rains: RainHistory,
  first: FieldId,
  second: FieldId,
) {
  spec pair_rain = rains.latest_on_either(first, second)?.value
  spec twice = any one: Moment, other: Moment {
    one != other
      and one != pair_rain
      and other != pair_rain
      and led_after(days, first, second, one)
      and led_after(days, first, second, other)
  }

  spec reversed = any day in days { led_on(day.checks, second, first) }
  claim learn(days, rains).dries_before(first, second) == (twice and not reversed)

  order = learn(days, rains)
  prove (order.lead(first, second) is some(:twice)) == twice
  prove (order.lead(second, first) is none)
    == (every rain: Moment { not led_after(days, second, first, rain) })
  prove every day in days {
    if led_on(day.checks, second, first) { led_after(days, second, first, day.rain) }
  }
}

// No two fields are each said to dry first, and no field is said to dry before itself.
pub proof fn never_both_ways(order: DryingOrder, first: FieldId, second: FieldId) {
  claim not (order.dries_before(first, second) and order.dries_before(second, first))
}

spec fn is_lead(
  lead: Lead?,
  days: [Findings],
  rains: RainHistory,
  first: FieldId,
  second: FieldId,
) -> Bool {
  latest = rains.latest_on_either(first, second)?.value
  match lead {
    none => every rain: Moment { not was_ahead(days, first, second, rain) }
    some(:only_since_latest) => latest is some(it)
      and (every rain: Moment { was_ahead(days, first, second, rain) == (rain == it) })
    some(:once(it)) => it != latest
      and was_ahead(days, first, second, it)
      and (every rain: Moment {
        if was_ahead(days, first, second, rain) { rain == it or rain == latest }
      })
    some(:twice) => any one: Moment, other: Moment {
      one != other
        and one != latest
        and other != latest
        and was_ahead(days, first, second, one)
        and was_ahead(days, first, second, other)
    }
  }
}

spec fn was_ahead(days: [Findings], first: FieldId, second: FieldId, rain: Moment) -> Bool {
  any day in days { day.rain == rain and day.is_ahead(first, second) }
}

spec fn after_day(
  lead: Lead?,
  day: Findings,
  rains: RainHistory,
  first: FieldId,
  second: FieldId,
) -> Lead? {
  if not day.is_ahead(first, second) { return lead }
  seen_again(lead, day.rain, rains.latest_on_either(first, second))
}

pub spec fn led_after(days: [Day], first: FieldId, second: FieldId, rain: Moment) -> Bool {
  any day in days { day.rain == rain and led_on(day.checks, first, second) }
}

pub spec fn led_on(day: [Check], first: FieldId, second: FieldId) -> Bool {
  any check in day { check.field == second and lags(day, check, first) }
}

// The field `first` ended the day fit. The one that `wet` is about ended it wet, or was still wet
// once the first was fit.
pub spec fn lags(day: [Check], wet: Check, first: FieldId) -> Bool {
  wet.condition is :wet
    and (any fit in day {
      fit.field == first and stays_fit(day, fit) and (fit.at <= wet.at or stays_wet(day, wet))
    })
}

pub spec fn stays_fit(day: [Check], check: Check) -> Bool {
  check.condition is :fit
    and not (any it in day {
      it.field == check.field and it.condition is :wet and it.at >= check.at
    })
}

pub spec fn stays_wet(day: [Check], check: Check) -> Bool {
  check.condition is :wet
    and not (any it in day {
      it.field == check.field and it.condition is :fit and it.at > check.at
    })
}

spec fn are_last_wet_times(times: Times, day: [Check]) -> Bool {
  (every field, at in times {
    any it in day { it.field == field and it.condition is :wet and it.at == at }
  })
    and (every it in day {
      if it.condition is :wet { times.get(it.field) is some(at) and it.at <= at }
    })
}

// `seen` is the part of the day's checks that the times cover.
spec fn are_dried_times(times: Times, seen: [Check], day: [Check]) -> Bool {
  (every field, at in times {
    any it in seen { it.field == field and stays_fit(day, it) and it.at == at }
  })
    and (every it in seen {
      if stays_fit(day, it) { times.get(it.field) is some(at) and at <= it.at }
    })
}
