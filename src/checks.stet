// What a scout found in a field, as the rules of the board see it. It doesn't say when its report
// was entered, so nothing that's worked out from checks can depend on that.
import time
import ./rain_history { LatestOnField }
import ./state { FieldId }

pub type Condition = wet | fit

// `day` is the date at the farm.
pub data Check { report_id: Text, field: FieldId, condition: Condition, at: Moment, day: time.Date }

// A check at the very moment that the rain ended counts as before it. If no rain has fallen on its
// field, every check counts.
pub fn is_since(own_rain: LatestOnField?, checked_at: Moment) -> Bool {
  if own_rain is some(rain) { checked_at > rain.value } else { true }
}

// Of two checks of a field, the later one stands. If they tie, it's safer to believe the wet one.
pub fn Check.replaces(self, other: Check) -> Bool {
  @field == other.field
    and (@at > other.at or (@at == other.at and @condition is :wet and other.condition is :fit))
}
