// Scenes of forms that are opened, saved or cancelled on a bad connection, from 11:00 AM on May 26.
import test_tabs { css }
import server/scenarios { kill, start, wait }
import ./finished_trips { play_with_crew_out }
import ./rain_history { home, may, ridge }
import ./rains { statuses }
import ./reports { report }

with scenarios, test_tabs

// ## A rain's first press

test "a rain whose form was opened with no signal is dated by its first press, for 15 minutes" {
  set_time_limit(2m)
  play_with_crew_out((meg, sam) => {
    (tab, is_server_down, minutes) = (meg.open_tab("/"), each(false, true), each(12, 16))
    if is_server_down { kill() } else { tab.set_network(:offline) }
    tab.click("Record a rain")
    tab.click("Save rain")
    wait(1m * minutes)
    if is_server_down { start([]) } else { tab.set_network(:ok) }
    report(sam, ridge, :wet, may(26, "11:08"))
    wait(10s)
    tab.click("Save rain")

    latest = copy sam.send(Server.rains.list())[0].when
    if minutes == 16 {
      expect latest == "May 20 at 6:00 PM"
      expect tab.has_text(css("dialog"), "Choose Earlier, and say when it stopped.")
      return
    }

    wait(3m)
    report(sam, home, :fit)
    expect latest == "today at 11:00 AM" and statuses(sam) == [:wet, :fit, :probably_wet]
  })
}
