// What a scout found in a field, as the rules of the board see it.

pub type Condition = wet | fit

// A check at the very moment that the rain ended counts as before it. If no rain has been recorded,
// every check counts.
pub fn is_since(rain: Moment?, checked_at: Moment) -> Bool {
  if rain is some(ended_at) { checked_at > ended_at } else { true }
}
