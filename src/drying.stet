// Learns which fields dry before which, by comparing reports from the same day.
import ./checks { Check }
import ./drying_days { Day }
import ./state { FieldId }

pub type DryingOrder {
  // For each pair of fields, the rains after which the first was seen to dry before the second.
  leads: Map<(FieldId, FieldId), Set<Moment>>,
  latest_rain: Moment?,
}

pub fn learn(days: [Day], latest_rain: Moment?) -> DryingOrder {
  var leads = Map<(FieldId, FieldId), Set<Moment>>()
  for day in days {
    for pair in leads_on(day.checks) { leads.get_or_insert(pair, Set()).add(day.rain) }
  }

  DryingOrder { leads, latest_rain }
}

// Returns each pair of which the first was fit on this day while the second was too wet.
fn leads_on(day: [Check]) -> List<(FieldId, FieldId)> {
  fit_checks = day.filter(check => check.condition is :fit and not is_overturned(day, check))
  wet_checks = day.filter(check => check.condition is :wet)
  wet_checks.flat_map(wet => {
    // A field that dried later that day is only behind those that were fit while it was wet.
    has_dried = is_overturned(day, wet)
    ahead = fit_checks.filter(fit => not has_dried or fit.at <= wet.at)
    ahead.map(fit => (fit.field, wet.field))
  })
}

fn is_overturned(day: [Check], check: Check) -> Bool {
  day.any(other => other.replaces(check) and other.condition != check.condition)
}

// The latest rain can't be one of the two that it takes, but it can be the reverse.
pub fn DryingOrder.dries_before(self, first: FieldId, second: FieldId) -> Bool {
  rains = @leads.get((first, second)) else return false
  earlier_count = rains.size - (if @latest_rain is some(it) and rains.has(it) { 1 } else { 0 })
  earlier_count >= 2 and not @leads.has((second, first))
}

// Returns the rains after which `first` was seen to dry before `second`, with the oldest first.
pub fn DryingOrder.rains_led(self, first: FieldId, second: FieldId) -> List<Moment> {
  rains = @leads.get((first, second)) else return []
  rains.keys().sorted()
}
