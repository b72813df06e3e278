// The time by the server's clock. "Just now" is dated on the page, and a device whose own clock is
// wrong could otherwise put a check or a rain on the wrong side of the other.
import ../../src/farm_zone

// How far the server's clock is ahead of this device's.
var lead = 0s

pub fn now() -> Moment { Clock.now() + @lead }

pub fn keep_set() {
  loop {
    await compare() catch _ {}  // With no signal, the last comparison stands.
    await sleep(1m)
  }
}

fn compare() {
  asked_at = Clock.now()
  answer = await Server.farm_zone.time()
  @lead = corrected(@lead, asked_at, answer, Clock.now())
}

// The server read its clock at some time during the call. So this moves the lead only as far as
// that requires, and a slow answer does no harm.
fn corrected(guess: Duration, asked_at: Moment, answer: Moment, heard_at: Moment) -> Duration {
  min(max(guess, answer - heard_at), answer - asked_at)
}
