// src/just_now.tests has scenes with a wrong clock, and this tests the arithmetic by itself.
test "a wrong clock is set to within the call's length, and a right one is left alone" (
  true_lead_ms: i32,
  there_ms: u16,
  back_ms: u16,
) {
  (true_lead, asked_at) = (1ms * true_lead_ms, Moment.from_seconds(1_800_000_000))
  answer = asked_at + 1ms * there_ms + true_lead
  heard_at = asked_at + 1ms * there_ms + 1ms * back_ms
  expect -1ms * back_ms <= corrected(0s, asked_at, answer, heard_at) - true_lead <= 1ms * there_ms
  expect corrected(true_lead, asked_at, answer, heard_at) == true_lead
}
