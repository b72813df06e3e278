import tasks
import test_tabs { css }
import server/scenarios { TestClient, wait }
import ./farm_clock { when }
import ./main { play }
import ./people { invited }

with scenarios

// A scene starts on 2027-03-01, just after 3:00 AM at the farm.
pub fn record_rain(manager: TestClient, at: Str? = none, hours: Hours? = none) {
  known_rain = manager.send(Server.rains.list()).first()?.ended_at
  _ = manager.send(Server.rains.record(known_rain, when(at), hours, none))
}

test "a manager records rains in any order, corrects one and deletes one" with test_tabs {
  play(() => {
    tab = invited("meg", :manager).0.open_tab("/rains")
    expect tab.is_visible("No rain has been recorded yet.")
    tab.click("Record a rain")
    tab.type("Inches (optional)", "1.25")
    tab.click("Save rain")

    tab.click("Record a rain")
    tab.click("Earlier")
    tab.type("Date and time", "2027-03-01T04:00")
    tab.click("Save rain")
    expect tab.is_visible("That's in the future. At the farm it's today at 3:00 AM.")
    tab.type("Date and time", "2027-02-20T18:30")
    tab.type("Hours it fell (optional)", "6")
    tab.click("Save rain")
    expect tab.count(css(".toast"), showing: "a later rain is already recorded") == 1
    expect tab.texts(css("tbody tr"))
      == ["Today at 3:00 AM 1.25 Correct Delete", "Feb 20 at 6:30 PM 6 Correct Delete"]

    tab.click("Correct Feb 20 at 6:30 PM")
    tab.type("When it stopped", "2027-02-28T18:30")
    tab.click("Save rain")
    tab.click("Delete today at 3:00 AM")
    tab.click("Delete rain")
    expect tab.texts(css("tbody tr")) == ["Yesterday at 6:30 PM 6 Correct Delete"]
  })
}

test "of several managers who record the same rain at once, only one does" {
  play(() => {
    managers = ["meg", "max", "mo"].map(name => invited(name, :manager).0)
    recording = Server.rains.record(none, when(), none, none)
    replies = tasks.map_index(managers.size, i => managers[i].post_call(recording))
    expect replies.count(reply => reply.contains("Someone has just recorded a rain")) == 2
    expect managers[0].send(Server.rains.list()).size == 1
  })
}

test "two rains can't stop at the same time" {
  play(() => {
    (meg, _) = invited("meg", :manager)
    record_rain(meg, "2027-02-20T18:30")
    expect record_rain(meg, "2027-02-20T18:30") fails e
      and e.message == "A rain is already recorded at that time."
  })
}

test "correcting a rain's amount leaves its time alone, and stops a late delete" {
  play(() => {
    (meg, _) = invited("meg", :manager)
    wait(40s)
    record_rain(meg)
    rain = copy meg.send(Server.rains.list())[0]
    measured = RainDetails { ..rain.details, inches: some(0.5) }
    _ = meg.send(Server.rains.correct(rain.id, Edit.of(rain.details, measured)))
    expect meg.send(Server.rains.list())[0].ended_at == rain.ended_at
    expect meg.send(Server.rains.delete(rain.id, Seen.of(rain.details))) fails e
      and e.code == "changed_elsewhere"
  })
}

test "a scout sees the rains, but can't record one" with test_tabs {
  play(() => {
    ((meg, _), (sam, _)) = (invited("meg", :manager), invited("sam"))
    record_rain(meg, "2027-02-20T18:30")
    tab = sam.open_tab("/rains")
    expect tab.texts(css("tbody tr")) == ["Feb 20 at 6:30 PM"]
      and not tab.is_visible("Record a rain")
    expect record_rain(sam) fails e and e.kind is :forbidden
  })
}
