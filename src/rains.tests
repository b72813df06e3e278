import tasks
import test_tabs { BrowserTab, css }
import server/scenarios { TestClient, wait }
import ./checks { Condition }
import ./testing/actions { record_rain, report, statuses }
import ./testing/farms { home, one_pair_farm, ridge, slough }
import ./testing/scenes { play }
import ./testing/screens { card_text, question }
import ./testing/times { when }
import ./testing/users { invited }

with scenarios

test "a manager records rains in any order, corrects one and deletes one" with test_tabs {
  play(() => {
    tab = invited("meg", :manager).0.open_tab("/rains")
    expect tab.is_visible("No rain has been recorded yet.")
    tab.click("Record a rain")
    tab.type("Inches (optional)", "1.25")
    tab.click("Save rain")

    tab.click("Record a rain")
    tab.click("Earlier")
    tab.type("Date and time", "2027-03-01T04:00")
    tab.click("Save rain")
    expect tab.is_visible("That's in the future. At the farm it's today at 3:00 AM.")
    tab.type("Date and time", "2027-02-20T18:30")
    tab.type("Hours it fell (optional)", "6")
    tab.click("Save rain")
    expect tab.count(css(".toast"), showing: "a later rain is already recorded") == 1
    expect tab.texts(css("tbody tr"))
      == ["Today at 3:00 AM 1.25 Correct Delete", "Feb 20 at 6:30 PM 6 Correct Delete"]

    tab.click("Correct Feb 20 at 6:30 PM")
    tab.type("When it stopped", "2027-02-28T18:30")
    tab.click("Save rain")
    tab.click("Delete today at 3:00 AM")
    tab.click("Delete rain")
    expect tab.texts(css("tbody tr")) == ["Yesterday at 6:30 PM 6 Correct Delete"]
  })
}

test "of several managers who record the same rain at once, only one does" {
  play(() => {
    managers = ["meg", "max", "mo"].map(name => invited(name, :manager).0)
    recording = Server.rains.record(none, when(), none, none)
    replies = tasks.map_index(managers.size, i => managers[i].post_call(recording))
    expect replies.count(reply => reply.contains("Someone has just recorded a rain")) == 2
    expect managers[0].send(Server.rains.list()).size == 1
  })
}

test "two rains can't stop at the same time" {
  play(() => {
    (meg, _) = invited("meg", :manager)
    record_rain(meg, "2027-02-20T18:30")
    expect record_rain(meg, "2027-02-20T18:30") fails e
      and e.message == "A rain is already recorded at that time."
  })
}

test "correcting a rain's amount leaves its time alone, and stops a late delete" {
  play(() => {
    (meg, _) = invited("meg", :manager)
    wait(40s)
    record_rain(meg)
    rain = copy meg.send(Server.rains.list())[0]
    measured = RainDetails { ..rain.details, inches: some(0.5) }
    _ = meg.send(Server.rains.correct(rain.id, Edit.of(rain.details, measured)))
    expect meg.send(Server.rains.list())[0].ended_at == rain.ended_at
    expect meg.send(Server.rains.delete(rain.id, Seen.of(rain.details))) fails e
      and e.code == "changed_elsewhere"
  })
}

test "a scout sees the rains, but can't record one" with test_tabs {
  play(() => {
    ((meg, _), (sam, _)) = (invited("meg", :manager), invited("sam"))
    record_rain(meg, "2027-02-20T18:30")
    tab = sam.open_tab("/rains")
    expect tab.texts(css("tbody tr")) == ["Feb 20 at 6:30 PM"]
      and not tab.is_visible("Record a rain")
    expect record_rain(sam) fails e and e.kind is :forbidden
  })
}

// ## Corrections that would open fields to crews

// Slough was fit after a third rain, but there has been a fourth since.
fn rained_on_farm() -> (TestClient, TestClient) {
  (meg, sam) = one_pair_farm()
  record_rain(meg, "2026-05-20T16:00")
  report(sam, slough, :fit, "2026-05-24T09:00")
  record_rain(meg, "2026-05-26T18:00")
  (meg, sam)
}

fn mistype_the_year(manager: TestClient) -> BrowserTab {
  tab = manager.open_tab("/rains")
  tab.click("Correct May 26, 2026 at 6:00 PM")
  tab.type("When it stopped", "2025-05-26T18:00")
  tab.click("Save rain")
  tab
}

test "a correction that would open fields names them, and waits to be confirmed" with test_tabs {
  play(() => {
    (meg, sam) = rained_on_farm()
    rains_before = meg.send(Server.rains.list())
    tab = mistype_the_year(meg)
    expect statuses(sam) == [:unknown, :unknown, :unknown]
    expect question(tab) == ["Slough would become fit. Ridge would become probably fit."]

    cancel = css("[role=alertdialog] button", text: "Cancel")
    if each(true, false) { tab.click(cancel) } else { tab.press("escape") }
    expect question(tab) == [] and tab.value("When it stopped") == "2025-05-26T18:00"
    expect meg.send(Server.rains.list()) == rains_before
    expect statuses(sam) == [:unknown, :unknown, :unknown]

    tab.click("Save rain")
    tab.click("Save anyway")
    expect statuses(sam) == [:probably_fit, :unknown, :fit]
    expect tab.is_visible("May 26, 2025 at 6:00 PM") and not tab.is_visible("Correct this rain")
  })
}

test "a correction that opens no field saves at once" with test_tabs {
  play(() => {
    (meg, sam) = rained_on_farm()
    tab = meg.open_tab("/rains")
    tab.click("Correct May 26, 2026 at 6:00 PM")
    tab.type("When it stopped", "2026-05-26T17:00")
    tab.type("Inches (optional)", "0.5")
    tab.click("Save rain")
    expect question(tab) == [] and not tab.is_visible("Correct this rain")
    expect tab.texts(css("tbody tr"))[0] == "May 26, 2026 at 5:00 PM 0.50 Correct Delete"
    expect statuses(sam) == [:unknown, :unknown, :unknown]
  })
}

test "it asks again if a late report adds a field that the question didn't name" with test_tabs {
  play(() => {
    (meg, sam) = rained_on_farm()
    tab = mistype_the_year(meg)
    report(sam, home, :fit, "2026-05-25T09:00")
    wait(5s)
    expect question(tab) == ["Slough would become fit. Ridge would become probably fit."]

    // A second click mustn't answer a question that nobody has read.
    if each(false, true) { tab.double_click("Save anyway") } else { tab.click("Save anyway") }
    expect statuses(sam) == [:unknown, :unknown, :unknown]
    expect question(tab) == ["Home and Slough would become fit. Ridge would become probably fit."]
    wait(5s)
    tab.click("Save anyway")
    expect statuses(sam) == [:probably_fit, :fit, :fit]
  })
}

test "it doesn't ask again if the named fields are fewer by then, or fitter" with test_tabs {
  play(() => {
    (meg, sam) = rained_on_farm()
    tab = mistype_the_year(meg)
    (condition, ridge_status) = each((Condition.wet, Status.wet), (Condition.fit, Status.fit))
    report(sam, ridge, condition, "2026-05-25T09:00")
    tab.click("Save anyway")
    expect question(tab) == [] and statuses(sam) == [ridge_status, :unknown, :fit]
  })
}

test "confirming doesn't undo what another manager has done to that rain" with test_tabs {
  play(() => {
    (meg, sam) = rained_on_farm()
    (tab, (max_client, _)) = (mistype_the_year(meg), invited("max", :manager))
    rain = copy max_client.send(Server.rains.list())[0]
    measured = RainDetails { ..rain.details, inches: some(0.5) }
    _ = max_client.send(Server.rains.correct(rain.id, Edit.of(rain.details, measured)))
    wait(5s)
    tab.click("Save anyway")
    expect meg.send(Server.rains.list())[0].details == measured
    expect statuses(sam) == [:unknown, :unknown, :unknown]

    // The form stops the next press, to show the other manager's change.
    wait(5s)
    tab.click("Save rain")
    expect tab.is_visible("This changed while you were editing.")
    tab.click("Save rain")
    expect question(tab) == ["Slough would become fit. Ridge would become probably fit."]
  })
}

test "a correction is asked about once, and saved once, whatever the network does" with test_tabs {
  play(() => {
    (meg, sam) = rained_on_farm()
    tab = mistype_the_year(meg)
    tab.set_network(each(:lost_request(1), :lost_reply(1), :repeat(5s)))
    tab.click("Save anyway")
    wait(45s)
    expect question(tab) == [] and not tab.is_visible("Correct this rain")
    expect statuses(sam) == [:probably_fit, :unknown, :fit]
  })
}

test "a correction that's refused says why at its field" with test_tabs {
  play(() => {
    tab = rained_on_farm().0.open_tab("/rains")
    tab.click("Correct May 26, 2026 at 6:00 PM")
    tab.type("When it stopped", "2028-05-26T18:00")
    tab.click("Save rain")
    expect tab.texts(css("dialog .field-error"))
      == ["That's in the future. At the farm it's today at 3:00 AM."]
  })
}

// ## Recording and deleting ask too

test "deleting a rain names the fields that it opens, and asks again if there are more"
    with test_tabs {
  play(() => {
    (meg, sam) = rained_on_farm()
    tab = meg.open_tab("/rains")
    tab.click("Delete May 26, 2026 at 6:00 PM")
    report(sam, home, :fit, "2026-05-25T09:00")
    wait(5s)
    expect question(tab) == [
      "Do this only if it never fell. Slough would become fit. Ridge would become probably fit.",
    ]
    tab.click("Delete rain")
    expect statuses(sam) == [:unknown, :unknown, :unknown]
    expect question(tab)[0]
      .ends_with("Home and Slough would become fit. Ridge would become probably fit.")
    wait(5s)
    tab.click("Delete rain")
    expect question(tab) == [] and statuses(sam) == [:probably_fit, :fit, :fit]
  })
}

test "deleting asks even if it opens no field, and cancelling keeps the rain" with test_tabs {
  play(() => {
    (meg, _) = rained_on_farm()
    tab = meg.open_tab("/rains")
    tab.click("Delete May 20, 2026 at 4:00 PM")
    expect question(tab) == ["Do this only if it never fell. No field would open to crews now."]
    tab.press("escape")
    expect question(tab) == [] and meg.send(Server.rains.list()).size == 4
  })
}

// Slough is fit, but a reversal keeps that from marking Ridge. The manager now tries to record a
// forgotten rain, in which the reversal was seen.
fn record_forgotten_rain() -> (BrowserTab, TestClient) {
  (meg, sam) = rained_on_farm()
  report(sam, ridge, :wet, "2026-05-24T10:00")
  report(sam, slough, :fit)
  tab = meg.open_tab("/")
  tab.click("Record a rain")
  tab.click("Earlier")
  tab.type("Date and time", "2026-05-24T12:00")
  tab.click("Save rain")
  (tab, sam)
}

test "recording a rain that would open a field asks first, and saves it once" with test_tabs {
  play(() => {
    (tab, sam) = record_forgotten_rain()
    expect question(tab) == ["Ridge would become probably fit."]
    tab.press("escape")
    expect tab.value("Date and time") == "2026-05-24T12:00"
    expect statuses(sam) == [:unknown, :unknown, :fit] and sam.send(Server.rains.list()).size == 4

    tab.click("Save rain")
    tab.set_network(each(:ok, :lost_request(1), :lost_reply(1), :repeat(5s)))
    tab.click("Save anyway")
    wait(45s)
    expect question(tab) == [] and not tab.is_visible("New rain")
    expect statuses(sam) == [:probably_fit, :unknown, :fit]
      and sam.send(Server.rains.list()).size == 5
  })
}

test "recording asks again if there are more fields by then" with test_tabs {
  play(() => {
    (tab, sam) = record_forgotten_rain()
    report(sam, home, :wet, "2026-05-24T10:00")
    for day in ["03", "12"] { report(sam, home, :fit, "2026-05-{day}T09:00") }
    tab.click("Save anyway")
    expect statuses(sam) == [:unknown, :unknown, :fit]
    expect question(tab) == ["Ridge and Home would become probably fit."]
    wait(5s)
    tab.click("Save anyway")
    expect statuses(sam) == [:probably_fit, :probably_fit, :fit]
  })
}

// ## How long a rain fell

// On May 20, Slough is fit and Ridge is later too wet, before a rain stops at 4:00 PM. Slough is
// fit again four days after it.
fn farm_with_wet_ridge(fit_at: Str, wet_at: Str, hours: Hours? = none) -> TestClient {
  (meg, sam) = one_pair_farm()
  report(sam, slough, :fit, "2026-05-20T{fit_at}")
  report(sam, ridge, :wet, "2026-05-20T{wet_at}")
  record_rain(meg, "2026-05-20T16:00", hours)
  report(sam, slough, :fit, "2026-05-24T09:00")
  meg
}

test "a field that's wet during a rain with no hours keeps its place in the order" with test_tabs {
  play(() => {
    meg = farm_with_wet_ridge("08:00", "15:00")
    expect statuses(meg) == [:probably_fit, :unknown, :fit]
    expect card_text(meg.open_tab("/"), "Ridge").contains("Dries before Slough, which is fit")
  })
}

test "a rain with no hours began exactly 12 hours before it stopped" {
  play(() => {
    (wet_at, ridge_status) = each(("03:59", Status.unknown), ("04:00", Status.probably_fit))
    expect statuses(farm_with_wet_ridge("03:00", wet_at)) == [ridge_status, :unknown, :fit]
  })
}

test "hours that are given stand, and correcting them asks if it opens a field" with test_tabs {
  play(() => {
    meg = farm_with_wet_ridge("08:00", "13:00", 2)
    tab = meg.open_tab("/rains")
    tab.click("Correct May 20, 2026 at 4:00 PM")
    tab.type("Hours it fell (optional)", "3")
    tab.click("Save rain")
    expect question(tab) == ["Ridge would become probably fit."]
    expect statuses(meg) == [:unknown, :unknown, :fit]
    tab.click("Save anyway")
    expect statuses(meg) == [:probably_fit, :unknown, :fit]
  })
}

test "both forms say that blank hours count as 12, and they stay blank" with test_tabs {
  play(() => {
    tab = invited("meg", :manager).0.open_tab("/rains")
    for button in ["Record a rain", "Correct today at 3:00 AM"] {
      tab.click(button)
      expect tab.is_visible("Blank counts as 12 hours.")
      expect tab.value("Hours it fell (optional)") == ""
      tab.click("Save rain")
      expect tab.texts(css("tbody tr")) == ["Today at 3:00 AM Correct Delete"]
    }
  })
}
