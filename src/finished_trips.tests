// Scenes of pressing Finished, and of the check that it gives.
import tasks
import test_tabs { css }
import server/scenarios { kill, start, wait }
import ./crews
import ./errands
import ./order
import ./reports
import ./state { Outcome }
import ./testing/actions {
  end_trip, latest_trip_id, record_rain, report, send_planter, statuses, withdraw_latest_report,
}
import ./testing/farms {
  all_pairs, expect_trip_is_finished, home, new_home_entries, new_home_reports, pairs,
  play_with_crew_out, ridge, slough, three_field_farm,
}
import ./testing/scenes { move_to, play_with_devices_ahead }
import ./testing/screens { card_text }
import ./testing/snags { connection_snags, save_late }
import ./testing/times { may }
import ./testing/users { invited }

with scenarios, test_tabs

test "Finished makes the field fit, in the name of the manager who pressed it" {
  play_with_crew_out((meg, sam) => {
    expect new_home_entries(sam) == []
    (name, manager) = if each(true, false) {
      ("meg", copy meg)
    } else {
      ("max", invited("max", :manager).0)
    }

    manager.open_tab(each("/", "/crews")).click("Planter 1 has finished")
    move_to("12:00")
    expect statuses(sam) == [:probably_fit, :fit, :fit]
    expect new_home_entries(sam) == ["fit today at 11:00 AM by {name}"]
    expect_trip_is_finished(sam)
  })
}

test "the field's card and history say which crew finished and when, even once it's removed" {
  play_with_crew_out((meg, sam) => {
    end_trip(meg, :finished)
    move_to("12:00")
    if each(false, true) {
      meg.send(Server.crews.remove(meg.send(Server.crews.list())[0].id))
    }

    (tab, said) = (sam.open_tab("/"), "Planter 1 finished here today at 11:00 AM, reported by meg")
    expect tab.texts(css(".lane.fit .reason")) == [said, "May 24 at 9:00 AM, by sam"]
    tab.visit("/fields/{home}")
    expect tab.texts(css(".field-status")) == ["Fit {said}"]
    expect tab.texts(css("[aria-label='Since the latest rain'] li")) == ["Fit {said}"]
  })
}

test "a crew's check is a sign for other fields" {
  play_with_crew_out((meg, sam) => {
    end_trip(meg, :finished)
    move_to("12:00")
    withdraw_latest_report(sam, slough)
    expect statuses(sam) == [:probably_fit, :fit, :unknown]
    expect card_text(sam.open_tab("/"), "Ridge").contains("Dries before Home, which is fit")
  })
}

test "Call back adds no check, and nor does Finished after it" {
  play_with_crew_out((meg, sam) => {
    meg.open_tab("/").click("Call back Planter 1")
    move_to("12:00")
    expect end_trip(meg, :finished) fails e and e.message == "Someone has already ended that trip."
    expect statuses(sam) == [:probably_fit, :probably_fit, :fit] and new_home_entries(sam) == []
  })
}

test "a later check replaces a crew's" {
  play_with_crew_out((meg, sam) => {
    end_trip(meg, :finished)
    move_to("12:00")
    report(sam, home, :wet, may(26, "11:30"))
    expect statuses(sam) == [:probably_fit, :wet, :fit]
    expect new_home_entries(sam) == ["wet today at 11:30 AM by sam", "fit today at 11:00 AM by meg"]
    expect card_text(sam.open_tab("/"), "Home")
      == "Home 80 ac · Corn Today at 11:30 AM, by sam Report"
  })
}

test "a crew's check counts in the order and the rain's log, until a manager withdraws it" {
  play_with_crew_out((meg, sam) => {
    end_trip(meg, :finished)
    move_to("12:00")
    report(sam, ridge, :wet, may(26, "11:30"))
    expect pairs(sam) == [(ridge, slough), (home, slough)]
    log = sam.open_tab("/rains")
    log.click("May 20 at 6:00 PM")
    expect log.texts(css("tr"))
      == ["Field May 24 May 26", "Slough Fit", "Home Fit", "Ridge Too wet"]
    expect log.texts(css("tbody tr > :nth-child(3)")) == ["", "Fit", "Too wet"]

    check = copy new_home_reports(sam)[0]
    expect not check.may_withdraw
    expect sam.send(Server.reports.withdraw(check.id)) fails e and e.kind is :forbidden
    tab = meg.open_tab("/fields/{home}")
    tab.click("Withdraw the report from today at 11:00 AM")
    tab.click("Withdraw report")
    expect tab.texts(css(".history .withdrawn"))
      == ["Fit Planter 1 finished here today at 11:00 AM, reported by meg Withdrawn by meg"]
    expect pairs(sam) == all_pairs and statuses(sam) == [:wet, :unknown, :fit]

    expect end_trip(meg, :finished) fails e and e.kind is :invalid
    expect new_home_reports(sam).map(it => it.withdrawn_by) == [some("meg")]
    expect_trip_is_finished(sam)
  })
}

test "a trip gives one check, through a lost reply, another manager's press and a restart" {
  set_time_limit(2m)
  play_with_crew_out((meg, sam) => {
    (office, stale) = (meg.open_tab("/"), invited("max", :manager).0.open_tab("/crews"))
    stale.set_network(:offline)
    office.set_network(:lost_reply(1))
    office.click("Planter 1 has finished")
    office.set_network(:offline)  // or else the page would soon hear that the crew is free
    expect new_home_entries(sam) == ["fit today at 11:00 AM by meg"]
    wait(2m)
    office.click("Planter 1 has finished")
    office.set_network(:ok)
    stale.click("Planter 1 has finished")
    stale.set_network(:ok)
    wait(20s)
    expect new_home_entries(sam) == ["fit today at 11:00 AM by meg"]
    expect stale.has_text(css("body"), "Someone has already ended that trip.")

    kill()
    start([])
    expect end_trip(meg, :finished) fails e and e.kind is :invalid
    expect new_home_entries(sam) == ["fit today at 11:00 AM by meg"]
  })
}

test "of several managers who end a trip at once, one does, and it has a check if they finished it" {
  play_with_crew_out((_, sam) => {
    names = ["max", "mia", "moe"]
    (managers, id) = (names.map(name => invited(name, :manager).0), latest_trip_id(sam))
    recaller = each(0..=3)
    replies = tasks.map_index(names.size, i => {
      outcome: Outcome = if i == recaller { :called_back } else { :finished }
      managers[i].post_call(Server.crews.end_trip(id, outcome, Clock.now()))
    })

    expect replies.count(reply => reply.contains("already ended")) == 2
    first = replies.find_where(reply => not reply.contains("already ended")) else panic("counted")
    expect new_home_reports(sam).map(it => it.scout).join("")
      == (if first == recaller { "" } else { names[first] })
  })
}

// ## When the crew finished

test "a press that's held up doesn't outrank a rain or a wet report that came meanwhile" {
  set_time_limit(2m)
  play_with_crew_out((meg, sam) => {
    save_late(meg.open_tab("/"), "Planter 1 has finished", each(connection_snags), 20m)
    expect new_home_entries(sam) == ["fit today at 11:00 AM by meg"]
    if each(true, false) {
      record_rain(meg, may(26, "11:05"))
      expect statuses(sam) == [:unknown, :unknown, :unknown]
    } else {
      report(sam, home, :wet, may(26, "11:05"))
      expect statuses(sam) == [:probably_fit, :wet, :fit]
    }
  })
}

test "a press that arrives after a later rain was recorded marks nothing, and ends no errand" {
  play_with_crew_out((meg, sam) => {
    tab = meg.open_tab("/")
    tab.set_network(:late_request(10m))
    tab.click("Planter 1 has finished")
    tab.close()
    wait(5m)
    record_rain(meg)
    sam.send(Server.errands.begin(home))
    expect new_home_entries(sam) == []
    wait(6m)
    expect new_home_reports(sam).map(it => it.is_before_rain) == [true]
    expect statuses(sam) == [:unknown, :unknown, :unknown]
    expect sam.send(Server.order.field_today(home)).card.errand is not none
    expect_trip_is_finished(sam)
  })
}

test "a crew's next trip is dated by its own press" {
  play_with_crew_out((meg, sam) => {
    tab = meg.open_tab("/")
    tab.click("Planter 1 has finished")
    send_planter(meg, home, :fit)
    wait(2m)
    tab.click("Planter 1 has finished")
    expect new_home_entries(sam) == ["fit today at 11:02 AM by meg", "fit today at 11:00 AM by meg"]
  })
}

test "a press that never got through doesn't date the crew's next trip" {
  set_time_limit(2m)
  play_with_crew_out((meg, sam) => {
    tab = meg.open_tab("/")
    tab.set_network(:offline)
    tab.click("Planter 1 has finished")
    wait(2m)
    end_trip(meg, :called_back)
    send_planter(meg, home, :probably_fit)
    tab.set_network(:ok)
    wait(2m)
    tab.click("Planter 1 has finished")
    expect new_home_entries(sam) == ["fit today at 11:04 AM by meg"]
  })
}

test "a press is dated by the server's clock, whatever the device's says" {
  set_time_limit(2m)
  play_with_devices_ahead(each(3m, -3m, 30h, -30h), () => {
    (meg, sam) = three_field_farm(rain_days: [1, 10])
    meg.send(Server.crews.add("Planter 1"))
    send_planter(meg, home, :fit)
    tab = meg.open_tab("/")
    wait(1m)
    save_late(tab, "Planter 1 has finished", :no_signal, 2m)
    expect new_home_entries(sam) == ["fit today at 2:56 PM by meg"]
  })
}

test "a crew's check is never dated before it was sent, or in the future" {
  play_with_crew_out((meg, sam) => {
    (error, at) = each((-48h, "9:00"), (48h, "11:00"))
    _ = meg.send(Server.crews.end_trip(latest_trip_id(meg), :finished, Clock.now() + error))
    expect new_home_entries(sam) == ["fit today at {at} AM by meg"]
  })
}
