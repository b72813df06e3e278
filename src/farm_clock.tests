import ./testing/times { utc, when }

fn chicago(now: Str) -> FarmClock { FarmClock("America/Chicago", utc(now)) }

test "an evening belongs to the farm's day, though it's the next one in UTC" {
  clock = chicago("2027-05-04T02:00")
  expect "{clock.today()}" == "2027-05-03"
  expect clock.describe(utc("2027-05-03T05:00")) == "today at 12:00 AM"
  expect clock.describe(utc("2027-05-03T04:59")) == "yesterday at 11:59 PM"
  expect clock.describe(utc("2027-04-28T12:00")) == "Apr 28 at 7:00 AM"
  expect clock.describe(utc("2026-10-02T20:05")) == "Oct 2, 2026 at 3:05 PM"
}

test "a typed time is the farm's, and can't be in the future" {
  clock = chicago("2027-05-03T15:00")
  expect clock.past_moment(:just_now(clock.now + each(0s, 1h)), :take_earlier) == clock.now
  expect clock.past_moment(when("2027-05-03T10:00"), :take_later) == clock.now
  expect clock.past_moment(when(each("2027-05-03T10:01", "9999-12-31T23:59")), :take_later) fails e
    and e.message == "That's in the future. At the farm it's today at 10:00 AM."
}

test "an hour that comes twice or is skipped is read on the side that's asked for" {
  clock = chicago("2027-12-01T12:00")
  (twice, skipped) = (when("2027-11-07T01:30"), when("2027-03-14T02:30"))
  expect clock.past_moment(twice, :take_earlier) == utc("2027-11-07T06:30")
  expect clock.past_moment(twice, :take_later) == utc("2027-11-07T07:30")
  expect clock.past_moment(skipped, :take_earlier) == utc("2027-03-14T07:30")
  expect clock.past_moment(skipped, :take_later) == utc("2027-03-14T08:30")
  expect chicago("2027-11-07T06:45").past_moment(twice, :take_later) == utc("2027-11-07T06:45")
}
