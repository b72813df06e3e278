import test_tabs { BrowserTab, css }
import server/scenarios { kill, start, wait }
import ./rains
import ./reports
import ./testing/actions { add_field, record_rain }
import ./testing/scenes { play, play_with_devices_ahead }
import ./testing/screens { lanes }
import ./testing/times { utc, when }
import ./testing/users { invited }

fn chicago(now: Str) -> FarmClock { FarmClock("America/Chicago", utc(now)) }

test "an evening belongs to the farm's day, though it's the next one in UTC" {
  clock = chicago("2027-05-04T02:00")
  expect "{clock.today()}" == "2027-05-03"
  expect clock.describe(utc("2027-05-03T05:00")) == "today at 12:00 AM"
  expect clock.describe(utc("2027-05-03T04:59")) == "yesterday at 11:59 PM"
  expect clock.describe(utc("2027-04-28T12:00")) == "Apr 28 at 7:00 AM"
  expect clock.describe(utc("2026-10-02T20:05")) == "Oct 2, 2026 at 3:05 PM"
}

test "a typed time is the farm's, and can't be in the future" {
  clock = chicago("2027-05-03T15:00")
  expect clock.past_moment(:just_now(clock.now + each(0s, 1h)), :take_earlier) == clock.now
  expect clock.past_moment(when("2027-05-03T10:00"), :take_later) == clock.now
  expect clock.past_moment(when(each("2027-05-03T10:01", "9999-12-31T23:59")), :take_later) fails e
    and e.message == "That's in the future. At the farm it's today at 10:00 AM."
}

test "an hour that comes twice or is skipped is read on the side that's asked for" {
  clock = chicago("2027-12-01T12:00")
  (twice, skipped) = (when("2027-11-07T01:30"), when("2027-03-14T02:30"))
  expect clock.past_moment(twice, :take_earlier) == utc("2027-11-07T06:30")
  expect clock.past_moment(twice, :take_later) == utc("2027-11-07T07:30")
  expect clock.past_moment(skipped, :take_earlier) == utc("2027-03-14T07:30")
  expect clock.past_moment(skipped, :take_later) == utc("2027-03-14T08:30")
  expect chicago("2027-11-07T06:45").past_moment(twice, :take_later) == utc("2027-11-07T06:45")
}

// ## "Just now", on a bad connection

type Form = check | rain
pub type Holdup = no_signal | slow_request | server_down
type Minutes = Int where 1 <= it <= 20

// Presses the form's button, in such a way that no request gets through for this long.
pub fn save_late(tab: BrowserTab, button: Str, holdup: Holdup, delay: Duration) {
  match holdup {
    :no_signal => tab.set_network(:offline)
    :slow_request => tab.set_network(:late_request(delay))
    :server_down => kill()
  }

  tab.click(button)
  if holdup is :slow_request { tab.close() }  // or else the page would send it again
  wait(delay + 1s)
  if holdup is :slow_request { return }
  if holdup is :server_down { start([]) } else { tab.set_network(:ok) }
  wait(10s)
  tab.click(button)
}

test "however a form is held up, \"Just now\" is when it was said, or the form asks for the time" (
  form: Form,
  holdup: Holdup,
  minutes: Minutes,
) with scenarios, test_tabs {
  set_time_limit(5m)
  play(() => {
    (meg, _) = invited("meg", :manager)
    field_id = add_field(meg, "Sandhill")
    tab = meg.open_tab("/")
    tab.click(if form is :check { "Report Sandhill" } else { "Record a rain" })
    wait(1m)
    if form is :check { tab.click("Fit for machinery") }
    save_late(tab, if form is :check { "Save report" } else { "Save rain" }, holdup, 1m * minutes)

    times = meg.send(Server.reports.history(field_id)).map(it => it.when)
      + meg.send(Server.rains.list()).map(it => it.when)
    waited = minutes + (if form is :check { 1 } else { 0 })
    if waited >= 15 and holdup is not :slow_request {
      expect times == [] and tab.has_text(css("dialog"), "Choose Earlier")
    } else {
      expect times == ["today at 3:01 AM"]
    }
  })
}

// ## "Just now", on a device whose clock is wrong

test "a check from a phone that's ten minutes fast stays before the rain that followed it"
    with scenarios, test_tabs {
  set_time_limit(2m)
  play_with_devices_ahead(10m, () => {
    ((meg, _), (sam, _)) = (invited("meg", :manager), invited("sam"))
    home = add_field(meg, "Home")
    phone = sam.open_tab("/")
    wait(5m)
    phone.set_network(:offline)
    phone.click("Report Home")
    phone.click("Fit for machinery")
    wait(8m)
    phone.set_network(:ok)
    phone.click("Save report")
    record_rain(meg, "2026-05-20T15:05")
    expect meg.send(Server.reports.history(home)).map(it => it.when) == ["today at 3:00 PM"]
    expect lanes(meg.open_tab("/")) == ["", "", "Home", "", ""]
  })
}

test "both forms date \"Just now\" by the server's clock, whatever the device's says"
    with scenarios, test_tabs {
  set_time_limit(5m)
  (form, error) = (each(Form.check, Form.rain), each(3m, -3m, 30h, -30h))
  play_with_devices_ahead(error, () => {
    (meg, _) = invited("meg", :manager)
    field_id = add_field(meg, "Sandhill")
    tab = meg.open_tab("/")
    tab.click(if form is :check { "Report Sandhill" } else { "Record a rain" })
    wait(1m)
    if form is :check { tab.click("Fit for machinery") }

    // Saving at once would hide a fast clock, since the server takes a time in the future for now.
    save_late(tab, if form is :check { "Save report" } else { "Save rain" }, :no_signal, 2m)
    times = meg.send(Server.reports.history(field_id)).map(it => it.when)
      + meg.send(Server.rains.list()).map(it => it.when)
    expect times == ["today at 2:56 PM"]
  })
}
