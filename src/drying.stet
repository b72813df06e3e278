// Learns which fields dry before which, by comparing reports from the same day.
part drying_proofs

import ./checks { Check }
import ./drying_days { Day }
import ./rain_history { RainHistory }
import ./state { FieldId }

type Pair = (FieldId, FieldId)
type Times = Map<FieldId, Moment>

// For each pair of fields, the rains after which the first was seen to dry before the second.
type Leads = Map<Pair, Set<Moment>>

pub type DryingOrder { leads: Leads, pub readonly rains: RainHistory }

pub fn learn(days: [Day], take rains: RainHistory) -> DryingOrder {
  claim identical(result.rains, rains)
  claim every first: FieldId, second: FieldId, rain: Moment {
    has_lead(result.leads, (first, second), rain) == led_after(days, first, second, rain)
  }

  var leads: Leads = Map()
  for done, day in days {
    // The leads are just those of the days so far.
    invariant every first: FieldId, second: FieldId, rain: Moment {
      has_lead(leads, (first, second), rain) == led_after(days[..done], first, second, rain)
    }

    add_leads(edit leads, leads_on(day.checks), day.rain)
  }

  DryingOrder { leads, rains }
}

fn add_leads(edit leads: Leads, pairs: [Pair], rain: Moment) {
  claim every pair: Pair, other: Moment {
    has_lead(leads, pair, other)
      == (has_lead(old leads, pair, other) or (other == rain and pairs.has(pair)))
  }

  for done, new_pair in pairs {
    invariant every pair: Pair, other: Moment {
      has_lead(leads, pair, other)
        == (has_lead(old leads, pair, other) or (other == rain and pairs[..done].has(pair)))
    }

    leads.get_or_insert(new_pair, Set()).add(rain)
  }
}

// Returns each pair of which the first was fit on this day while the second was too wet.
fn leads_on(day: [Check]) -> List<Pair> {
  claim every first: FieldId, second: FieldId {
    result.has((first, second)) == led_on(day, first, second)
  }

  // Each field is summed up first, so that the work doesn't grow with the square of the reports.
  wet_until = last_wet_times(day)
  pairs_of(dried_times(day, wet_until), wet_until)
}

// A field that dried later that day is only behind those that were fit while it was wet.
fn pairs_of(fit_from: Times, wet_until: Times) -> List<Pair> {
  claim every first: FieldId, second: FieldId {
    result.has((first, second)) == is_ahead(fit_from, wet_until, first, second)
  }

  var pairs = List<Pair>()
  for wet_field, wet_at in wet_until {
    invariant every first: FieldId, second: FieldId {
      pairs.has((first, second))
        == (not _rest.has(second) and is_ahead(fit_from, wet_until, first, second))
    }

    has_dried = fit_from.has(wet_field)
    ahead = fit_from.keys().filter(field => not has_dried or fit_from[field] <= wet_at)
    pairs.append(ahead.map(field => (field, wet_field)))
  }

  pairs
}

// Returns the fields that would lead one that's found too wet after all of this day's checks.
pub fn ended_fit(day: [Check]) -> List<FieldId> { dried_times(day, last_wet_times(day)).keys() }

// When each field was last found too wet.
fn last_wet_times(day: [Check]) -> Times {
  claim are_last_wet_times(result, day)

  var times: Times = Map()
  for check in day {
    if check.condition is :wet {
      times[check.field] = max(times.get(check.field) else check.at, check.at)
    }
  }

  times
}

// For each field that ended the day fit, when it was first found so after its last wet check.
fn dried_times(day: [Check], wet_until: Times) -> Times {
  proved require are_last_wet_times(wet_until, day)
  claim are_dried_times(result, day, day)

  var times: Times = Map()
  for done, check in day {
    invariant are_dried_times(times, day[..done], day)

    is_overturned = wet_until.get(check.field) is some(wet_at) and wet_at >= check.at
    if check.condition is :fit and not is_overturned {
      times[check.field] = min(times.get(check.field) else check.at, check.at)
    }
  }

  times
}

// The latest rain on either field can't be one of the two that it takes, but it can be the reverse.
pub fn DryingOrder.dries_before(self, first: FieldId, second: FieldId) -> Bool {
  spec twice = any one: Moment, other: Moment {
    one != other
      and one != @rains.latest_on_either(first, second)
      and other != @rains.latest_on_either(first, second)
      and has_lead(@leads, (first, second), one)
      and has_lead(@leads, (first, second), other)
  }

  claim result == (twice and not (any rain: Moment { has_lead(@leads, (second, first), rain) }))

  if @leads.get((second, first)) is some(reversals) and not reversals.is_empty() { return false }
  led = @leads.get((first, second)) else return false
  latest = @rains.latest_on_either(first, second)
  led.any(one => one != latest and led.any(other => other != one and other != latest))
}

// Whether a check of either field can be a sign of the other. Drying first says nothing if only the
// faster one had the rain.
pub fn DryingOrder.passes_signs(self, faster: FieldId, slower: FieldId) -> Bool {
  @dries_before(faster, slower) and @rains.shares_latest(faster, slower)
}

// Returns the rains after which `first` was seen to dry before `second`, with the oldest first.
pub fn DryingOrder.rains_led(self, first: FieldId, second: FieldId) -> List<Moment> {
  rains = @leads.get((first, second)) else return []
  rains.keys().sorted()
}
