// Time as the farm keeps it. Its time zone decides which checks share a day, so every time is shown
// and entered in that zone, wherever the person is.
import calls
import time
import tzdata
import zone { LocalTime, Zone }

pub type FarmClock { zone: Zone, pub readonly now: Moment }

pub fn FarmClock.new(zone_name: Str, now: Moment) -> FarmClock {
  FarmClock { zone: tzdata.load(zone_name) else panic("an invariant keeps the zone real"), now }
}

pub fn FarmClock.day_of(self, moment: Moment) -> time.Date { @zone.to_local(moment).date }

pub fn FarmClock.today(self) -> time.Date { @day_of(@now) }

pub fn FarmClock.start_of_today(self) -> Moment { @zone.start_of_day(@today()) }

// What the farm's clocks showed, to the minute, as a form has it.
pub fn FarmClock.reading(self, moment: Moment) -> LocalTime {
  @zone.to_local(moment.round_down(1m))
}

// On the night that the clocks change, a reading can mean either of two moments.
pub type Doubt = take_earlier | take_later

// When someone says that a thing happened. A call can be held up for any length of time, so "Just
// now" comes with the moment at which they said it.
pub type When = just_now(Moment) | earlier(LocalTime)

// Returns the moment that they meant. It refuses a typed one that's in the future.
pub fn FarmClock.past_moment(self, when: When, doubt: Doubt) -> Moment {
  claim if succeeds { result <= @now }

  reading = match when {
    :just_now(said_at) => return min(said_at, @now)  // A page's clock may be a little ahead.
    :earlier(typed) => typed
  }

  (earlier, later) = match @zone.to_moment(reading) {
    :unique(moment) => (moment, moment)
    :ambiguous(first, second) | :skipped(first, second) => (first, second)
  }

  if earlier > @now {
    fail calls.invalid("That's in the future. At the farm it's {@describe(@now)}.", field: "at")
  }

  if doubt is :take_earlier { earlier } else { min(later, @now) }
}

// Gives "today at 9:40 AM", "yesterday at 4:05 PM" or "Apr 28 at 7:00 AM".
pub fn FarmClock.describe(self, moment: Moment) -> Text {
  day = match time.days_between(@day_of(moment), @today()) {
    0 => Text("today")
    1 => Text("yesterday")
    else => @date_text(moment)
  }

  "{day} at {@zone.format("%-I:%M %p", moment)}"
}

// Gives "Apr 28", with the year if it isn't this one.
pub fn FarmClock.date_text(self, moment: Moment) -> Text {
  is_this_year = @day_of(moment).year == @today().year
  @zone.format(if is_this_year { "%b %-d" } else { "%b %-d, %Y" }, moment)
}
