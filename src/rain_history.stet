// The farm's rains. One may miss some fields, so each field has its own latest.
import ./state { FieldId, Rain }

pub type RainHistory { pub readonly newest_first: List<Rain> }
  claim every later in 0..@newest_first.size {
    every earlier in later..@newest_first.size {
      @newest_first[earlier].ended_at <= @newest_first[later].ended_at
    }
  }

pub fn RainHistory.new(take rains: List<Rain>) -> RainHistory {
  rains.sort_by(rain => rain.ended_at)
  rains.reverse()
  RainHistory { newest_first: rains }
}

// When this field's latest rain ended. It's none if no rain has fallen on it.
pub fn RainHistory.latest_on(self, field: FieldId) -> Moment? {
  @newest_first.first_where(rain => rain.fell_on(field))?.ended_at
}

// It's false if the latest rain on `field` missed `other`.
pub fn RainHistory.shares_latest(self, field: FieldId, other: FieldId) -> Bool {
  latest = @latest_on(field)
  not @newest_first.any(it => it.ended_at == latest and it.fell_on(field) and not it.fell_on(other))
}

// When the last rain to fall on either field ended. Any other is an earlier rain for that pair.
pub fn RainHistory.latest_on_either(self, one: FieldId, other: FieldId) -> Moment? {
  @newest_first.first_where(rain => rain.fell_on(one) or rain.fell_on(other))?.ended_at
}
