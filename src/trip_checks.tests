// Scenes in which a field is rained on, or found too wet, while a crew is out.
import calls { Seen }
import test_tabs { BrowserTab, css }
import server/scenarios { TestClient, wait }
import ./crews
import ./errands
import ./order
import ./rain_history { LatestOnFarm }
import ./rain_log
import ./rains
import ./reports
import ./testing/actions { knows_every_rain, record_rain, report, statuses }
import ./testing/farms {
  all_pairs, expect_trip_is_finished, home, new_home_reports, pairs, play_with_crew_out, ridge,
  slough,
}
import ./testing/scenes { move_to }
import ./testing/screens { question }
import ./testing/times { may }
import ./testing/users { invited }

with scenarios, test_tabs

const rained_on = "a rain stopped there while the crew was out"
const found_wet = "the field was found too wet while the crew was out"

// Presses Finished, with `cause` entered before or after that. Returns the manager's page.
fn finish_around(manager: TestClient, is_entered_first: Bool, cause: fn()) -> BrowserTab {
  if is_entered_first { cause() }
  tab = manager.open_tab("/")
  tab.click("Planter 1 has finished")
  if not is_entered_first { cause() }
  tab
}

fn expect_told(tab: BrowserTab, reason: Str?) {
  told = tab.texts(css(".toast"))
  expect told.size == (if reason is none { 0 } else { 1 })
  if reason is some(why) {
    expect told[0].contains("Planter 1's work doesn't count as a check of Home, since {why}.")
  }
}

fn expect_history_says(person: TestClient, reason: Str) {
  expect person.open_tab("/fields/{home}").texts(css(".history li"))[0]
    == "Fit Planter 1 finished here today at 11:00 AM, reported by meg This doesn't count, since {reason}."
}

fn has_errand(person: TestClient) -> Bool {
  person.send(Server.order.field_today(home)).card.errand is not none
}

fn delete_latest_rain(manager: TestClient) {
  rain = copy manager.send(Server.rains.list())[0]
  manager.send(Server.rains.delete(rain.id, Seen.of(rain.details), [ridge, home, slough]))
}

test "a crew's work from before a rain counts for nothing, whenever that rain is recorded" {
  set_time_limit(2m)
  play_with_crew_out((meg, sam) => {
    is_entered_first = each(true, false)
    tab = finish_around(meg, is_entered_first, () => record_rain(meg, may(26, "10:00")))
    expect statuses(sam) == [:unknown, :unknown, :unknown]
    expect_told(tab, if is_entered_first { rained_on } else { none })
    expect_trip_is_finished(sam)
    expect_history_says(sam, rained_on)
    expect sam.send(Server.rain_log.get(sam.send(Server.rains.list())[0].id)).rows == []

    move_to("12:00")
    report(sam, ridge, :wet, may(26, "11:30"))
    expect pairs(sam) == all_pairs and statuses(sam) == [:wet, :probably_wet, :probably_wet]
  })
}

test "it counts again if that rain is deleted, which asks first" {
  play_with_crew_out((meg, sam) => {
    tab = finish_around(meg, true, () => record_rain(meg, may(26, "10:00")))
    tab.visit("/rains")
    tab.click("Delete today at 10:00 AM")
    expect question(tab) == [
      "Do this only if it never fell. Home and Slough would become fit. Ridge would become probably fit.",
    ]

    tab.click("Delete rain")
    expect statuses(sam) == [:probably_fit, :fit, :fit]
    expect not sam.open_tab("/fields/{home}").has_text(css(".history"), "doesn't count")
  })
}

test "it counts again if that rain is moved to before the crew was sent, which asks first" {
  play_with_crew_out((meg, sam) => {
    tab = finish_around(meg, true, () => record_rain(meg, may(26, "10:00")))
    tab.visit("/rains")
    tab.click("Correct today at 10:00 AM")
    tab.type("When it stopped", may(26, "08:00"))
    tab.click("Save rain")
    expect question(tab) == ["Home would become fit. Ridge would become probably fit."]
    expect statuses(sam) == [:unknown, :unknown, :unknown]
    tab.click("Save anyway")
    expect statuses(sam) == [:probably_fit, :fit, :unknown]
  })
}

test "a rain that missed the crew's field leaves its check alone" {
  play_with_crew_out((meg, sam) => {
    tab = finish_around(meg, true, () => record_rain(meg, may(26, "10:00"), missed: [home, slough]))
    expect statuses(sam) == [:unknown, :fit, :fit]
    expect_told(tab, none)
  })
}

test "Finished doesn't override a scout's \"too wet\", until that's withdrawn" {
  set_time_limit(2m)
  play_with_crew_out((meg, sam) => {
    is_entered_first = each(true, false)
    tab = finish_around(meg, is_entered_first, () => report(sam, home, :wet, may(26, "10:00")))
    expect statuses(sam) == [:probably_fit, :wet, :fit]
    expect_told(tab, if is_entered_first { found_wet } else { none })
    expect_history_says(sam, found_wet)
    sam.send(Server.reports.withdraw(new_home_reports(sam)[1].id))
    expect statuses(sam) == [:probably_fit, :fit, :fit]
  })
}

test "after both a rain and a wet report, the rain is named, until it's deleted" {
  play_with_crew_out((meg, sam) => {
    tab = finish_around(meg, true, () => {
      record_rain(meg, may(26, "10:00"))
      report(sam, home, :wet, may(26, "10:30"))
    })

    expect_told(tab, rained_on)
    expect statuses(sam) == [:unknown, :wet, :probably_wet]
    tab.visit("/rains")
    tab.click("Delete today at 10:00 AM")
    expect question(tab) == [
      "Do this only if it never fell. Slough would become fit. Ridge would become probably fit.",
    ]

    tab.click("Delete rain")
    expect statuses(sam) == [:probably_fit, :wet, :fit]
    expect_history_says(sam, found_wet)
  })
}

test "it does override one from before the crew was sent, however late that was entered" {
  play_with_crew_out((meg, sam) => {
    tab = finish_around(meg, each(true, false), () => report(sam, home, :wet, may(26, "08:00")))
    expect statuses(sam) == [:probably_fit, :fit, :fit]
    expect_told(tab, none)
  })
}

test "a press that's made again after a reload doesn't count past a rain" {
  set_time_limit(2m)
  play_with_crew_out((meg, sam) => {
    tab = meg.open_tab("/")
    tab.set_network(:offline)
    tab.click("Planter 1 has finished")
    wait(15m)
    record_rain(invited("max", :manager).0, may(26, "11:10"))
    tab.set_network(:ok)
    tab.reload()
    tab.click("Planter 1 has finished")
    expect statuses(sam) == [:unknown, :unknown, :unknown]
    expect_trip_is_finished(sam)
  })
}

test "the very moments of the sending and the press are both part of a trip" {
  play_with_crew_out((meg, sam) => {
    trip = copy meg.send(Server.crews.recent_trips())[0]
    pressed_at = Clock.now() - 1m
    (at, is_inside) = each(
      (trip.sent_at - 1ms, false),
      (trip.sent_at, true),
      (pressed_at, true),
      (pressed_at + 1ms, false),
    )

    cause = each(Spoiler.rain, Spoiler.wet_report)
    match cause {
      :rain =>
        _ = meg.send(Server.rains.record(LatestOnFarm(Clock.now()), :just_now(at), none, none))
      :wet_report =>
        _ = sam.send(Server.reports.add(home, knows_every_rain(sam), :wet, :just_now(at)))
    }

    told = meg.send(Server.crews.end_trip(trip.id, :finished, pressed_at))
    expect told == (if is_inside { some(cause) } else { none })
    expect (statuses(sam)[1] is :fit) == (at < trip.sent_at)
  })
}

test "a check that doesn't count ends no errand, whenever the rain is recorded or deleted" {
  play_with_crew_out((meg, sam) => {
    sam.send(Server.errands.begin(home))
    _ = finish_around(meg, each(true, false), () => record_rain(meg, may(26, "10:00")))
    expect has_errand(sam)
    delete_latest_rain(meg)
    expect not has_errand(sam)
    sam.send(Server.errands.begin(home))
    expect has_errand(sam)
  })
}
