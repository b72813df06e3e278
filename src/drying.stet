// Learns which fields dry before which, by comparing reports from the same day.
part drying_proofs

import ./checks { Check }
import ./drying_days { Day }
import ./state { FieldId }

type Pair = (FieldId, FieldId)

// For each pair of fields, the rains after which the first was seen to dry before the second.
type Leads = Map<Pair, Set<Moment>>

pub type DryingOrder { leads: Leads, latest_rain: Moment? }

pub fn learn(days: [Day], latest_rain: Moment?) -> DryingOrder {
  claim result.latest_rain == latest_rain
  claim every first: FieldId, second: FieldId, rain: Moment {
    has_lead(result.leads, (first, second), rain) == led_after(days, first, second, rain)
  }

  var leads: Leads = Map()
  for done, day in days {
    invariant every first: FieldId, second: FieldId, rain: Moment {
      has_lead(leads, (first, second), rain) == led_after(days[..done], first, second, rain)
    }

    add_leads(edit leads, leads_on(day.checks), day.rain)
  }

  DryingOrder { leads, latest_rain }
}

fn add_leads(edit leads: Leads, pairs: [Pair], rain: Moment) {
  claim every pair: Pair, other: Moment {
    has_lead(leads, pair, other)
      == (has_lead(old leads, pair, other) or (other == rain and pairs.has(pair)))
  }

  for done, new_pair in pairs {
    invariant every pair: Pair, other: Moment {
      has_lead(leads, pair, other)
        == (has_lead(old leads, pair, other) or (other == rain and pairs[..done].has(pair)))
    }

    leads.get_or_insert(new_pair, Set()).add(rain)
  }
}

// Returns each pair of which the first was fit on this day while the second was too wet.
fn leads_on(day: [Check]) -> List<Pair> {
  claim every first: FieldId, second: FieldId {
    result.has((first, second)) == led_on(day, first, second)
  }

  fit_checks = day.filter(check => check.condition is :fit and not is_overturned(day, check))
  var pairs = List<Pair>()
  for done, wet in day {
    invariant every first: FieldId, second: FieldId {
      pairs.has((first, second))
        == (any it in day[..done] { it.field == second and lags(day, it, first) })
    }

    if wet.condition is :wet { pairs.append(leads_over(day, fit_checks, wet)) }
  }

  pairs
}

// A field that dried later that day is only behind those that were fit while it was wet.
fn leads_over(day: [Check], fit_checks: [Check], wet: Check) -> List<Pair> {
  claim every first: FieldId, second: FieldId {
    result.has((first, second))
      == (second == wet.field
        and (any fit in fit_checks {
          fit.field == first and (fit.at <= wet.at or not is_overturned(day, wet))
        }))
  }

  has_dried = is_overturned(day, wet)
  fit_checks.filter(fit => not has_dried or fit.at <= wet.at).map(fit => (fit.field, wet.field))
}

fn is_overturned(day: [Check], check: Check) -> Bool {
  claim result == not (stays_fit(day, check) or stays_wet(day, check))

  day.any(other => other.replaces(check) and other.condition != check.condition)
}

// The latest rain can't be one of the two that it takes, but it can be the reverse.
pub fn DryingOrder.dries_before(self, first: FieldId, second: FieldId) -> Bool {
  spec twice = any one: Moment, other: Moment {
    one != other
      and one != @latest_rain
      and other != @latest_rain
      and has_lead(@leads, (first, second), one)
      and has_lead(@leads, (first, second), other)
  }

  claim result == (twice and not (any rain: Moment { has_lead(@leads, (second, first), rain) }))

  if @leads.get((second, first)) is some(reversals) and not reversals.is_empty() { return false }
  rains = @leads.get((first, second)) else return false
  rains.any(
    one => one != @latest_rain and rains.any(other => other != one and other != @latest_rain)
  )
}

// Returns the rains after which `first` was seen to dry before `second`, with the oldest first.
pub fn DryingOrder.rains_led(self, first: FieldId, second: FieldId) -> List<Moment> {
  rains = @leads.get((first, second)) else return []
  rains.keys().sorted()
}
