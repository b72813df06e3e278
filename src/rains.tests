import tasks
import test_tabs { css }
import server/scenarios { TestClient, wait }
import ./readiness { Status }
import ./testing/actions { record_rain, report, statuses }
import ./testing/farms { one_pair_farm, ridge, slough }
import ./testing/scenes { play }
import ./testing/screens { card_text, question }
import ./testing/times { when }
import ./testing/users { invited }

with scenarios

test "a manager records rains in any order, corrects one and deletes one" with test_tabs {
  play(() => {
    tab = invited("meg", :manager).0.open_tab("/rains")
    expect tab.is_visible("No rain has been recorded yet.")
    tab.click("Record a rain")
    tab.type("Inches (optional)", "1.25")
    tab.click("Save rain")

    tab.click("Record a rain")
    tab.click("Earlier")
    tab.type("Date and time", "2027-03-01T04:00")
    tab.click("Save rain")
    expect tab.is_visible("That's in the future. At the farm it's today at 3:00 AM.")
    tab.type("Date and time", "2027-02-20T18:30")
    tab.type("Hours it fell (optional)", "6")
    tab.click("Save rain")
    expect tab.count(css(".toast"), showing: "a later rain is already recorded") == 1
    expect tab.texts(css("tbody tr"))
      == ["Today at 3:00 AM 1.25 Correct Delete", "Feb 20 at 6:30 PM 6 Correct Delete"]

    tab.click("Correct Feb 20 at 6:30 PM")
    tab.type("When it stopped", "2027-02-28T18:30")
    tab.click("Save rain")
    tab.click("Delete today at 3:00 AM")
    tab.click("Delete rain")
    expect tab.texts(css("tbody tr")) == ["Yesterday at 6:30 PM 6 Correct Delete"]
  })
}

test "of several managers who record the same rain at once, only one does" {
  play(() => {
    managers = ["meg", "max", "mo"].map(name => invited(name, :manager).0)
    recording = Server.rains.record(none, when(), none, none)
    replies = tasks.map_index(managers.size, i => managers[i].post_call(recording))
    expect replies.count(reply => reply.contains("Someone has just recorded a rain")) == 2
    expect managers[0].send(Server.rains.list()).size == 1
  })
}

test "two rains can't stop at the same time" {
  play(() => {
    (meg, _) = invited("meg", :manager)
    record_rain(meg, "2027-02-20T18:30")
    expect record_rain(meg, "2027-02-20T18:30") fails e
      and e.message == "A rain is already recorded at that time."
  })
}

test "correcting a rain's amount leaves its time alone, and stops a late delete" {
  play(() => {
    (meg, _) = invited("meg", :manager)
    wait(40s)
    record_rain(meg)
    rain = copy meg.send(Server.rains.list())[0]
    measured = RainDetails { ..rain.details, inches: some(0.5) }
    _ = meg.send(Server.rains.correct(rain.id, Edit.of(rain.details, measured)))
    expect meg.send(Server.rains.list())[0].ended_at == rain.ended_at
    expect meg.send(Server.rains.delete(rain.id, Seen.of(rain.details))) fails e
      and e.code == "changed_elsewhere"
  })
}

test "a scout sees the rains, but can't record one" with test_tabs {
  play(() => {
    ((meg, _), (sam, _)) = (invited("meg", :manager), invited("sam"))
    record_rain(meg, "2027-02-20T18:30")
    tab = sam.open_tab("/rains")
    expect tab.texts(css("tbody tr")) == ["Feb 20 at 6:30 PM"]
      and not tab.is_visible("Record a rain")
    expect record_rain(sam) fails e and e.kind is :forbidden
  })
}

// ## How long a rain fell

// On May 20, Slough is fit and Ridge is later too wet, before a rain stops at 4:00 PM. Slough is
// fit again four days after it.
fn farm_with_wet_ridge(fit_at: Str, wet_at: Str, hours: Hours? = none) -> TestClient {
  (meg, sam) = one_pair_farm()
  report(sam, slough, :fit, "2026-05-20T{fit_at}")
  report(sam, ridge, :wet, "2026-05-20T{wet_at}")
  record_rain(meg, "2026-05-20T16:00", hours)
  report(sam, slough, :fit, "2026-05-24T09:00")
  meg
}

test "a field that's wet during a rain with no hours keeps its place in the order" with test_tabs {
  play(() => {
    meg = farm_with_wet_ridge("08:00", "15:00")
    expect statuses(meg) == [:probably_fit, :unknown, :fit]
    expect card_text(meg.open_tab("/"), "Ridge").contains("Dries before Slough, which is fit")
  })
}

test "a rain with no hours began exactly 12 hours before it stopped" {
  play(() => {
    (wet_at, ridge_status) = each(("03:59", Status.unknown), ("04:00", Status.probably_fit))
    expect statuses(farm_with_wet_ridge("03:00", wet_at)) == [ridge_status, :unknown, :fit]
  })
}

test "hours that are given stand, and correcting them asks if it opens a field" with test_tabs {
  play(() => {
    meg = farm_with_wet_ridge("08:00", "13:00", 2)
    tab = meg.open_tab("/rains")
    tab.click("Correct May 20, 2026 at 4:00 PM")
    tab.type("Hours it fell (optional)", "3")
    tab.click("Save rain")
    expect question(tab) == ["Ridge would become probably fit."]
    expect statuses(meg) == [:unknown, :unknown, :fit]
    tab.click("Save anyway")
    expect statuses(meg) == [:probably_fit, :unknown, :fit]
  })
}

test "both forms say that blank hours count as 12, and they stay blank" with test_tabs {
  play(() => {
    tab = invited("meg", :manager).0.open_tab("/rains")
    for button in ["Record a rain", "Correct today at 3:00 AM"] {
      tab.click(button)
      expect tab.is_visible("Blank counts as 12 hours.")
      expect tab.value("Hours it fell (optional)") == ""
      tab.click("Save rain")
      expect tab.texts(css("tbody tr")) == ["Today at 3:00 AM Correct Delete"]
    }
  })
}
