// The farm's rains. One may miss some fields, so each field has its own latest.
import ./state { FieldId, Rain }

// When the last rain ended anywhere on the farm, on one field, or on either of two. Each has its
// own type, so that using one for another doesn't compile. A call sends it as a plain time.
pub type LatestOnFarm = distinct Moment
pub type LatestOnField = distinct Moment
pub type LatestOnPair = distinct Moment

// Gives `latest` only if it's later than the one that someone's screen knew of.
pub fn unseen<Latest: Ordered + Copy>(latest: Latest?, known: Latest?) -> Latest? {
  rain = try latest
  if known is some(seen) and rain <= seen { none } else { rain }
}

pub type RainHistory { pub readonly newest_first: List<Rain> }
  claim every later in 0..@newest_first.size {
    every earlier in later..@newest_first.size {
      @newest_first[earlier].ended_at <= @newest_first[later].ended_at
    }
  }

pub fn RainHistory.new(take rains: List<Rain>) -> RainHistory {
  rains.sort_by(rain => rain.ended_at)
  rains.reverse()
  RainHistory { newest_first: rains }
}

// It's none if no rain has fallen on this field.
pub fn RainHistory.latest_on(self, field: FieldId) -> LatestOnField? {
  rain = try @newest_first.first_where(it => it.fell_on(field))
  LatestOnField(rain.ended_at)
}

// It's false if the latest rain on `field` missed `other`.
pub fn RainHistory.shares_latest(self, field: FieldId, other: FieldId) -> Bool {
  latest = @latest_on(field)?.value
  not @newest_first.any(it => it.ended_at == latest and it.fell_on(field) and not it.fell_on(other))
}

// Any other rain is an earlier one for this pair.
pub fn RainHistory.latest_on_either(self, one: FieldId, other: FieldId) -> LatestOnPair? {
  rain = try @newest_first.first_where(it => it.fell_on(one) or it.fell_on(other))
  LatestOnPair(rain.ended_at)
}
