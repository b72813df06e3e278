// Times, written as text.
import time
import zone { LocalTime }
import ../farm_clock { When }

pub fn utc(text: Str) -> Moment { time.parse("{text}:00Z") else panic("not a time") }

pub fn local(text: Str) -> LocalTime {
  (day, some(clock)) = text.cut('T') else panic("not a time")
  LocalTime {
    date: time.Date.parse(day) else panic("not a date"),
    time: time.TimeOfDay.parse(clock) else panic("not a time of day"),
  }
}

// With no text, it's "Just now".
pub fn when(text: Str? = none) -> When {
  if text is some(typed) { :earlier(local(typed)) } else { :just_now(Clock.now()) }
}

// A time in May 2026, as it's typed in a form.
pub fn may(day: Int, at: Str = "09:00") -> Text { "2026-05-{day.zero_pad(2)}T{at}" }
