// Learns which fields dry before which, by comparing reports from the same day.
part drying_proofs

import ./checks { Check }
import ./drying_days { Day }
import ./rain_history { LatestOnPair, RainHistory }
import ./state { FieldId }

type Times = Map<FieldId, Moment>

// One day's checks, summed up by field so that the work doesn't grow with the square of the
// reports.
type Findings { rain: Moment, fit_from: Times, wet_until: Times }

// After how many earlier rains one field was seen to dry before another. A big farm has no room to
// list those rains for every pair, and only needs to tell the second from the first.
type Lead = only_since_latest | once(Moment) | twice

// One field's leads, by the other field.
type Leads = Map<FieldId, Lead>

pub type DryingOrder { days: List<Findings>, leads: Map<FieldId, Leads> }

pub fn learn(days: [Day], rains: RainHistory) -> DryingOrder {
  claim every first: FieldId, second: FieldId {
    is_lead(result.lead(first, second), result.days, rains, first, second)
  }

  claim every first: FieldId, second: FieldId, rain: Moment {
    was_ahead(result.days, first, second, rain) == led_after(days, first, second, rain)
  }

  findings = days.map(day => Findings(day))
  ever_fit = Set.of(findings.flat_map(day => day.fit_from.keys())).keys()
  leads = Map.of(ever_fit, first => (first, leads_of(findings, rains, first)))
  prove every day in findings {
    every first: FieldId {
      if day.fit_from.has(first) { leads.has(first) }
    }
  }

  prove every first, own in leads {
    every second: FieldId { is_lead(own.get(second), findings, rains, first, second) }
  }

  DryingOrder { days: findings, leads }
}

fn Findings.new(day: Day) -> Findings {
  claim result.rain == day.rain
  claim every first: FieldId, second: FieldId {
    result.is_ahead(first, second) == led_on(day.checks, first, second)
  }

  wet_until = last_wet_times(day.checks)
  Findings { rain: day.rain, fit_from: dried_times(day.checks, wet_until), wet_until }
}

// Whether `first` was fit on this day while `second` was too wet. A field that dried later that day
// is only behind those that were fit while it was wet.
fn Findings.is_ahead(self, first: FieldId, second: FieldId) -> Bool {
  @fit_from.get(first) is some(fit_at)
    and @wet_until.get(second) is some(wet_at)
    and (fit_at <= wet_at or not @fit_from.has(second))
}

fn leads_of(days: [Findings], rains: RainHistory, first: FieldId) -> Leads {
  claim every second: FieldId { is_lead(result.get(second), days, rains, first, second) }

  var leads: Leads = Map()
  for done, day in days {
    invariant every second: FieldId {
      is_lead(leads.get(second), days[..done], rains, first, second)
    }

    if day.fit_from.has(first) { add_leads(edit leads, day, rains, first) }
  }

  leads
}

fn add_leads(edit leads: Leads, day: Findings, rains: RainHistory, first: FieldId) {
  claim every second: FieldId {
    leads.get(second) == after_day((old leads).get(second), day, rains, first, second)
  }

  for second, _ in day.wet_until {
    invariant every other: FieldId {
      leads.get(other)
        == (if _rest.has(other) {
          (old leads).get(other)
        } else {
          after_day((old leads).get(other), day, rains, first, other)
        })
    }

    lead = leads.get(second)
    if lead is some(:twice) or not day.is_ahead(first, second) { continue }
    leads[second] = seen_again(lead, day.rain, rains.latest_on_either(first, second))
  }
}

fn seen_again(lead: Lead?, rain: Moment, pair_rain: LatestOnPair?) -> Lead {
  if rain == pair_rain?.value { return lead else :only_since_latest }
  match lead {
    none | some(:only_since_latest) => :once(rain)
    some(:once(other)) if other == rain => :once(rain)
    else => :twice
  }
}

// Returns the fields that would lead one that's found too wet after all of this day's checks.
pub fn ended_fit(day: [Check]) -> List<FieldId> { dried_times(day, last_wet_times(day)).keys() }

// When each field was last found too wet.
fn last_wet_times(day: [Check]) -> Times {
  claim are_last_wet_times(result, day)

  var times: Times = Map()
  for check in day {
    if check.condition is :wet {
      times[check.field] = max(times.get(check.field) else check.at, check.at)
    }
  }

  times
}

// For each field that ended the day fit, when it was first found so after its last wet check.
fn dried_times(day: [Check], wet_until: Times) -> Times {
  proved require are_last_wet_times(wet_until, day)
  claim are_dried_times(result, day, day)

  var times: Times = Map()
  for done, check in day {
    invariant are_dried_times(times, day[..done], day)

    is_overturned = wet_until.get(check.field) is some(wet_at) and wet_at >= check.at
    if check.condition is :fit and not is_overturned {
      times[check.field] = min(times.get(check.field) else check.at, check.at)
    }
  }

  times
}

// The latest rain on either field can't be one of the two that it takes, but it can be the reverse.
pub fn DryingOrder.dries_before(self, first: FieldId, second: FieldId) -> Bool {
  @lead(first, second) is some(:twice) and @lead(second, first) is none
}

fn DryingOrder.lead(self, first: FieldId, second: FieldId) -> Lead? {
  (try @leads.get(first)).get(second)
}

// Returns the rains after which `first` was seen to dry before `second`, with the oldest first.
pub fn DryingOrder.rains_led(self, first: FieldId, second: FieldId) -> List<Moment> {
  var rains = Set<Moment>()
  for day in @days {
    if day.is_ahead(first, second) { rains.add(day.rain) }
  }

  rains.keys().sorted()
}
