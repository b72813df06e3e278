// Scenes of the question that's asked before a change to the rains opens fields to crews.
import calls { Edit }
import test_tabs { BrowserTab, css }
import server/scenarios { TestClient, wait }
import ./checks { Condition }
import ./rain_entry { RainDetails }
import ./rains
import ./testing/actions { record_rain, report, statuses }
import ./testing/farms { home, one_pair_farm, ridge, slough, three_field_farm }
import ./testing/scenes { play, play_in_may }
import ./testing/screens { question }
import ./testing/showers {
  missed_by_latest, open_correction, open_new_rain, rain_yesterday, ticked,
}
import ./testing/times { may }
import ./testing/users { invited }

with scenarios, test_tabs

// Slough was fit after a third rain, but there has been a fourth since.
fn rained_on_farm() -> (TestClient, TestClient) {
  (meg, sam) = one_pair_farm()
  record_rain(meg, "2026-05-20T16:00")
  report(sam, slough, :fit, "2026-05-24T09:00")
  record_rain(meg, "2026-05-26T18:00")
  (meg, sam)
}

// ## Correcting a rain

fn mistype_the_year(manager: TestClient) -> BrowserTab {
  tab = manager.open_tab("/rains")
  tab.click("Correct May 26, 2026 at 6:00 PM")
  tab.type("When it stopped", "2025-05-26T18:00")
  tab.click("Save rain")
  tab
}

test "a correction that would open fields names them, and waits to be confirmed" {
  play(() => {
    (meg, sam) = rained_on_farm()
    rains_before = meg.send(Server.rains.list())
    tab = mistype_the_year(meg)
    expect statuses(sam) == [:unknown, :unknown, :unknown]
    expect question(tab) == ["Slough would become fit. Ridge would become probably fit."]

    cancel = css("[role=alertdialog] button", text: "Cancel")
    if each(true, false) { tab.click(cancel) } else { tab.press("escape") }
    expect question(tab) == [] and tab.value("When it stopped") == "2025-05-26T18:00"
    expect meg.send(Server.rains.list()) == rains_before
    expect statuses(sam) == [:unknown, :unknown, :unknown]

    tab.click("Save rain")
    tab.click("Save anyway")
    expect statuses(sam) == [:probably_fit, :unknown, :fit]
    expect tab.is_visible("May 26, 2025 at 6:00 PM") and not tab.is_visible("Correct this rain")
  })
}

test "a correction that opens no field saves at once" {
  play(() => {
    (meg, sam) = rained_on_farm()
    tab = meg.open_tab("/rains")
    tab.click("Correct May 26, 2026 at 6:00 PM")
    tab.type("When it stopped", "2026-05-26T17:00")
    tab.type("Inches (optional)", "0.5")
    tab.click("Save rain")
    expect question(tab) == [] and not tab.is_visible("Correct this rain")
    expect tab.texts(css("tbody tr"))[0] == "May 26, 2026 at 5:00 PM 0.50 Correct Delete"
    expect statuses(sam) == [:unknown, :unknown, :unknown]
  })
}

test "it asks again if a late report adds a field that the question didn't name" {
  play(() => {
    (meg, sam) = rained_on_farm()
    tab = mistype_the_year(meg)
    report(sam, home, :fit, "2026-05-25T09:00")
    wait(5s)
    expect question(tab) == ["Slough would become fit. Ridge would become probably fit."]

    // A second click mustn't answer a question that nobody has read.
    if each(false, true) { tab.double_click("Save anyway") } else { tab.click("Save anyway") }
    expect statuses(sam) == [:unknown, :unknown, :unknown]
    expect question(tab) == ["Home and Slough would become fit. Ridge would become probably fit."]
    wait(5s)
    tab.click("Save anyway")
    expect statuses(sam) == [:probably_fit, :fit, :fit]
  })
}

test "it doesn't ask again if the named fields are fewer by then, or fitter" {
  play(() => {
    (meg, sam) = rained_on_farm()
    tab = mistype_the_year(meg)
    (condition, ridge_status) = each((Condition.wet, Status.wet), (Condition.fit, Status.fit))
    report(sam, ridge, condition, "2026-05-25T09:00")
    tab.click("Save anyway")
    expect question(tab) == [] and statuses(sam) == [ridge_status, :unknown, :fit]
  })
}

test "confirming doesn't undo what another manager has done to that rain" {
  play(() => {
    (meg, sam) = rained_on_farm()
    (tab, (max_client, _)) = (mistype_the_year(meg), invited("max", :manager))
    rain = copy max_client.send(Server.rains.list())[0]
    measured = RainDetails { ..rain.details, inches: some(0.5) }
    _ = max_client.send(Server.rains.correct(rain.id, Edit.of(rain.details, measured)))
    wait(5s)
    tab.click("Save anyway")
    expect meg.send(Server.rains.list())[0].details == measured
    expect statuses(sam) == [:unknown, :unknown, :unknown]

    // The form stops the next press, to show the other manager's change.
    wait(5s)
    tab.click("Save rain")
    expect tab.is_visible("This changed while you were editing.")
    tab.click("Save rain")
    expect question(tab) == ["Slough would become fit. Ridge would become probably fit."]
  })
}

test "a correction is asked about once, and saved once, whatever the network does" {
  play(() => {
    (meg, sam) = rained_on_farm()
    tab = mistype_the_year(meg)
    tab.set_network(each(:lost_request(1), :lost_reply(1), :repeat(5s)))
    tab.click("Save anyway")
    wait(45s)
    expect question(tab) == [] and not tab.is_visible("Correct this rain")
    expect statuses(sam) == [:probably_fit, :unknown, :fit]
  })
}

test "a correction that's refused says why at its field" {
  play(() => {
    tab = rained_on_farm().0.open_tab("/rains")
    tab.click("Correct May 26, 2026 at 6:00 PM")
    tab.type("When it stopped", "2028-05-26T18:00")
    tab.click("Save rain")
    expect tab.texts(css("dialog .field-error"))
      == ["That's in the future. At the farm it's today at 3:00 AM."]
  })
}

// ## Recording or deleting one

test "deleting a rain names the fields that it opens, and asks again if there are more" {
  play(() => {
    (meg, sam) = rained_on_farm()
    tab = meg.open_tab("/rains")
    tab.click("Delete May 26, 2026 at 6:00 PM")
    report(sam, home, :fit, "2026-05-25T09:00")
    wait(5s)
    expect question(tab) == [
      "Do this only if it never fell. Slough would become fit. Ridge would become probably fit.",
    ]
    tab.click("Delete rain")
    expect statuses(sam) == [:unknown, :unknown, :unknown]
    expect question(tab)[0]
      .ends_with("Home and Slough would become fit. Ridge would become probably fit.")
    wait(5s)
    tab.click("Delete rain")
    expect question(tab) == [] and statuses(sam) == [:probably_fit, :fit, :fit]
  })
}

test "deleting asks even if it opens no field, and cancelling keeps the rain" {
  play(() => {
    (meg, _) = rained_on_farm()
    tab = meg.open_tab("/rains")
    tab.click("Delete May 20, 2026 at 4:00 PM")
    expect question(tab) == ["Do this only if it never fell. No field would open to crews now."]
    tab.press("escape")
    expect question(tab) == [] and meg.send(Server.rains.list()).size == 4
  })
}

// Slough is fit, but a reversal keeps that from marking Ridge. The manager now tries to record a
// forgotten rain, in which the reversal was seen.
fn record_forgotten_rain() -> (BrowserTab, TestClient) {
  (meg, sam) = rained_on_farm()
  report(sam, ridge, :wet, "2026-05-24T10:00")
  report(sam, slough, :fit)
  tab = meg.open_tab("/")
  tab.click("Record a rain")
  tab.click("Earlier")
  tab.type("Date and time", "2026-05-24T12:00")
  tab.click("Save rain")
  (tab, sam)
}

test "recording a rain that would open a field asks first, and saves it once" {
  play(() => {
    (tab, sam) = record_forgotten_rain()
    expect question(tab) == ["Ridge would become probably fit."]
    tab.press("escape")
    expect tab.value("Date and time") == "2026-05-24T12:00"
    expect statuses(sam) == [:unknown, :unknown, :fit] and sam.send(Server.rains.list()).size == 4

    tab.click("Save rain")
    tab.set_network(each(:ok, :lost_request(1), :lost_reply(1), :repeat(5s)))
    tab.click("Save anyway")
    wait(45s)
    expect question(tab) == [] and not tab.is_visible("New rain")
    expect statuses(sam) == [:probably_fit, :unknown, :fit]
      and sam.send(Server.rains.list()).size == 5
  })
}

test "recording asks again if there are more fields by then" {
  play(() => {
    (tab, sam) = record_forgotten_rain()
    report(sam, home, :wet, "2026-05-24T10:00")
    for day in ["03", "12"] { report(sam, home, :fit, "2026-05-{day}T09:00") }
    tab.click("Save anyway")
    expect statuses(sam) == [:unknown, :unknown, :fit]
    expect question(tab) == ["Ridge and Home would become probably fit."]
    wait(5s)
    tab.click("Save anyway")
    expect statuses(sam) == [:probably_fit, :probably_fit, :fit]
  })
}

// ## A rain that misses some fields

test "correcting where a rain fell names the fields that it opens, as deleting it does" {
  play_in_may(() => {
    (meg, sam) = three_field_farm()
    report(sam, slough, :fit, may(24))
    rain_yesterday(meg)
    tab = open_correction(meg)
    tab.click("Some fields")
    tab.click("Ridge")
    tab.click("Save rain")
    expect question(tab) == ["Slough would become fit. Home would become probably fit."]
    tab.click(css("[role=alertdialog] button", text: "Cancel"))
    expect ticked(tab) == ["Ridge"] and missed_by_latest(meg) == []
    expect statuses(sam) == [:unknown, :unknown, :unknown]

    if each(true, false) {
      tab.click("Save rain")
      tab.click("Save anyway")
      expect statuses(sam) == [:unknown, :probably_fit, :fit]
    } else {
      tab.click("Cancel")
      tab.click("Delete yesterday at 6:00 PM")
      expect question(tab)[0]
        .ends_with("Slough would become fit. Ridge and Home would become probably fit.")
    }
  })
}

test "a shower that opens a field asks first, and only stops a \"Just now\" where it fell" {
  play_in_may(() => {
    (meg, sam) = three_field_farm()
    report(sam, slough, :fit, may(24))
    report(sam, ridge, :wet, may(26, "08:00"))
    expect statuses(sam) == [:wet, :unknown, :fit]
    (at_ridge, at_slough) = (sam.open_tab("/"), sam.open_tab("/"))
    at_ridge.click("Report Ridge")
    at_slough.click("Report Slough")

    office = open_new_rain(meg, may(26, "11:00"))
    office.type("Hours it fell (optional)", "1")
    office.click("Ridge")
    office.click("Save rain")
    expect question(office) == ["Home would become probably fit."]
    office.click("Save anyway")
    expect statuses(sam) == [:unknown, :probably_fit, :fit]

    wait(5s)
    for phone in [at_ridge, at_slough] {
      phone.click("Fit for machinery")
      phone.click("Save report")
    }

    expect at_ridge.has_text(css("dialog"), "A rain that stopped today at 11:00 AM has just been")
    expect at_slough.is_visible("Your report on Slough is saved.")
  })
}
