// Scenes of a rain that misses some fields. They're played at noon on May 26, 2026.
import calls { Edit, Seen }
import test_tabs { BrowserTab, css }
import server/scenarios { wait }
import ./crews { Destination }
import ./errands
import ./farm_fields { FieldDetails }
import ./order
import ./rains { RainDetails }
import ./testing/actions { add_field, record_rain, report, statuses }
import ./testing/farms { all_pairs, home, pairs, ridge, slough, three_field_farm }
import ./testing/scenes { play_in_may }
import ./testing/screens { card_text, lanes, question }
import ./testing/showers {
  chosen_extent, field_boxes, missed_by_latest, open_correction, open_new_rain, rain_yesterday,
  ticked,
}
import ./testing/times { may }
import ./testing/users { invited }

with scenarios, test_tabs

fn area_boxes(tab: BrowserTab) -> List<Text> { tab.texts(css(".area-ticks label")) }

// ## Saying where it fell

test "ticking an area ticks its fields, and a rain misses only those left unticked" {
  play_in_may(() => {
    (meg, sam) = three_field_farm()
    tab = open_new_rain(meg, may(25, "18:00"))
    tab.click("Save rain")
    expect tab.is_visible("Tick at least one field that it fell on.")
    expect meg.send(Server.rains.list()).size == 3
    tab.click("River area")
    expect ticked(tab) == ["Home", "Slough"]
    expect area_boxes(tab) == ["Hills 0 of 1", "River 2 of 2"]
    tab.click("Save rain")

    in_hills = meg.send(Server.farm_fields.get(ridge)).details
    _ = meg.send(Server.farm_fields.update(ridge, Edit.of(in_hills, FieldDetails {
      ..in_hills,
      area: "River",
    })))

    report(sam, ridge, :fit, may(24))
    report(sam, add_field(meg, "Knob", area: "Hills"), :fit, may(24))
    expect statuses(sam) == [:fit, :unknown, :unknown, :unknown]

    meg.send(Server.farm_fields.set_retired(ridge, true))
    correction = open_correction(meg)
    expect field_boxes(correction) == ["Knob", "Home", "Slough"]
      and ticked(correction) == field_boxes(correction)
    correction.click("Home")
    correction.click("Save rain")
    meg.send(Server.farm_fields.set_retired(ridge, false))
    expect missed_by_latest(sam) == [ridge, home]
    expect statuses(sam) == [:fit, :unknown, :unknown, :unknown]
  })
}

test "the last box in both forms ticks the fields that have no area" {
  play_in_may(() => {
    (meg, _) = invited("meg", :manager)
    _ = (add_field(meg, "Ridge", area: "Hills"), add_field(meg, "Home"), add_field(meg, "Slough"))
    tab = open_new_rain(meg, may(25, "18:00"))
    expect area_boxes(tab) == ["Hills 0 of 1", "No area 0 of 2"]
    tab.click("No area")
    expect ticked(tab) == ["Home", "Slough"] and tab.is_checked("No area")
    expect area_boxes(tab) == ["Hills 0 of 1", "No area 2 of 2"]
    tab.click("Save rain")
    expect missed_by_latest(meg) == [ridge]

    _ = add_field(meg, "Knob", area: "West")
    correction = open_correction(meg)
    expect area_boxes(correction) == ["Hills 0 of 1", "West 1 of 1", "No area 2 of 2"]
    correction.click("No area")
    expect ticked(correction) == ["Knob"]
    correction.click("Home")
    expect area_boxes(correction)[2] == "No area 1 of 2" and not correction.is_checked("No area")
    correction.click("Save rain")
    expect missed_by_latest(meg) == [ridge, slough]
  })
}

test "there's no box for \"No area\" if every farmed field has one, or none has" {
  play_in_may(() => {
    (meg, _) = invited("meg", :manager)
    _ = (add_field(meg, "Ridge", area: "Hills"), add_field(meg, "Home"))
    retired = each(ridge, home)
    meg.send(Server.farm_fields.set_retired(retired, true))
    boxes = area_boxes(open_new_rain(meg, may(25, "18:00")))
    expect if retired == home { boxes == ["Hills 0 of 1"] } else { boxes.is_empty() }
  })
}

test "searching, or a slip onto the whole farm, loses no ticks" {
  play_in_may(() => {
    (meg, _) = three_field_farm()
    _ = add_field(meg, "Knob")
    tab = open_new_rain(meg, may(25, "18:00"))
    expect tab.texts(css(".field-ticks p")) == ["Hills", "River", "No area"]
    tab.click("Tick all")
    tab.click("River area")
    expect ticked(tab) == ["Ridge", "Knob"]
    tab.click("Untick all")
    tab.click("Knob")
    tab.type("Find a field to tick", "slo")
    tab.press_in("Find a field to tick", "enter")
    expect field_boxes(tab) == ["Slough"]
    tab.click(each("Slough", "Tick all"))
    expect tab.is_visible("2 of 4 fields ticked") and not tab.is_checked("River area")
    tab.click("Whole farm")
    tab.click("Some fields")
    tab.click("Save rain")
    expect missed_by_latest(meg) == [ridge, home]
  })
}

test "a rain falls on a field that's added or brought back while its form is open" {
  play_in_may(() => {
    (meg, _) = three_field_farm()
    meg.send(Server.farm_fields.set_retired(home, true))
    tab = open_new_rain(meg, may(25, "18:00"))
    tab.click("Ridge")
    _ = add_field(meg, "Knob", area: "River")
    meg.send(Server.farm_fields.set_retired(home, false))
    if each(false, true) {
      wait(5s)
      expect ticked(tab) == ["Ridge", "Home", "Knob"]
    }

    tab.click("Save rain")
    expect missed_by_latest(meg) == [slough]
  })
}

test "a retired field stays missed through a correction, unless it's to the whole farm" {
  play_in_may(() => {
    (meg, _) = three_field_farm()
    rain_yesterday(meg, missed: [ridge])
    meg.send(Server.farm_fields.set_retired(ridge, true))
    (tab, is_whole) = (open_correction(meg), each(false, true))
    expect chosen_extent(tab) == ["Some fields"]
    tab.click("Whole farm")
    if not is_whole { tab.click("Some fields") }
    tab.click("Save rain")
    expect not tab.is_visible("Correct this rain") and missed_by_latest(meg).has(ridge) != is_whole
  })
}

test "a correction can't untick every field, but needs no tick if those it fell on are retired" {
  play_in_may(() => {
    (meg, _) = three_field_farm()
    rain_yesterday(meg, missed: [home, slough])
    tab = open_correction(meg)
    tab.click("Ridge")
    tab.click("Save rain")
    expect tab.is_visible("Tick at least one field that it fell on.")
    tab.click("Cancel")

    meg.send(Server.farm_fields.set_retired(ridge, true))
    tab.click("Correct yesterday at 6:00 PM")
    tab.type("Hours it fell (optional)", "2")
    tab.click("Save rain")
    expect meg.send(Server.rains.list())[0].details.hours == 2
      and missed_by_latest(meg) == [home, slough]
  })
}

test "ticking none is refused, even if a field has been added that the form hasn't heard of" {
  play_in_may(() => {
    (meg, _) = three_field_farm()
    rain_yesterday(meg)
    tab = if each(true, false) { open_new_rain(meg, may(26)) } else { open_correction(meg) }
    tab.click("Some fields")
    tab.set_network(:offline)
    _ = add_field(meg, "Knob")
    tab.click("Save rain")
    tab.set_network(:ok)
    wait(40s)
    expect tab.is_visible("Tick at least one field that it fell on.")
      and missed_by_latest(meg) == []
    tab.click("Ridge")
    tab.click("Save rain")
    expect missed_by_latest(meg) == [home, slough]
  })
}

test "the server refuses a rain that misses every field, or one that isn't there yet" {
  play_in_may(() => {
    (meg, _) = three_field_farm()
    expect rain_yesterday(meg, missed: [ridge, home, slough]) fails e
      and e.message.starts_with("Tick at least one")
    expect rain_yesterday(meg, missed: [4]) fails e and e.message == "There's no such field."
  })
}

test "one manager's ticks don't silently undo another's" {
  play_in_may(() => {
    (meg, _) = three_field_farm()
    rain_yesterday(meg, missed: [home, slough])
    (tab, (max_client, _)) = (open_correction(meg), invited("max", :manager))
    tab.click("Home")
    rain = copy max_client.send(Server.rains.list())[0]
    _ = max_client.send(Server.rains.correct(rain.id, Edit.of(rain.details, RainDetails {
      ..rain.details,
      missed: [home],
    })))

    wait(5s)
    tab.click("Save rain")
    expect tab.has_text(css("dialog"), "This changed while you were editing.")
      and missed_by_latest(meg) == [home]
    tab.click("Use theirs")
    expect ticked(tab) == ["Ridge", "Slough"]
  })
}

// ## The board and the order

test "a rain on one field leaves the rest of the board as it was" {
  play_in_may(() => {
    (meg, sam) = three_field_farm()
    report(sam, slough, :fit, may(24))
    for name in ["Planter", "Sprayer"] { meg.send(Server.crews.add(name)) }
    for i, crew in meg.send(Server.crews.list()) {
      seen = Seen.of(Destination { field_id: [ridge, home][i], status: :probably_fit })
      meg.send(Server.crews.send(seen, crew.id, :plant))
    }

    tab = open_new_rain(meg, may(25, "18:00"))
    tab.click("Ridge")
    tab.click("Save rain")
    expect question(tab) == []
    expect tab.texts(css("tbody tr"))[..2] == [
      "Yesterday at 6:00 PM It fell on 1 of 3 fields. Correct Delete",
      "May 20 at 6:00 PM Correct Delete",
    ]

    tab.click("Board")
    expect lanes(tab) == ["Slough", "Home", "Ridge", "", ""]
    expect tab.texts(css(".crew-warning p"))
      == ["Planter is at Ridge, which is no longer known to be fit."]
    expect tab.texts(css(".next-visit :is(h2, dd, .runners-up)")) == ["Check Ridge"]
    expect tab.is_visible("The latest rain stopped yesterday at 6:00 PM. It fell on 1 of 3 fields.")
    note = "The latest rain missed it. Its own latest stopped May 20 at 6:00 PM."
    expect card_text(tab, "Home").contains(note) and card_text(tab, "Slough").contains(note)
    expect tab.count(css(".missed")) == 2

    report(sam, ridge, :fit, may(25))
    expect statuses(sam) == [:unknown, :probably_fit, :fit]
    report(sam, slough, :fit, may(26))
    expect statuses(sam) == [:unknown, :probably_fit, :fit]
  })
}

test "signs still pass when only the slowest field had the rain" {
  play_in_may(() => {
    (meg, sam) = three_field_farm()
    rain_yesterday(meg, missed: [ridge, home])
    if each(true, false) {
      report(sam, slough, :fit, may(26))
      expect statuses(sam) == [:probably_fit, :probably_fit, :fit]
    } else {
      report(sam, ridge, :wet, may(26))
      expect statuses(sam) == [:wet, :probably_wet, :probably_wet]
    }
  })
}

test "a missed field doesn't seem to dry first, and its checks stay in its own rain's log" {
  play_in_may(() => {
    (meg, sam) = three_field_farm()
    rain_yesterday(meg, missed: [slough, home])
    report(sam, ridge, :wet, may(26))
    expect statuses(sam) == [:wet, :unknown, :unknown]
    report(sam, slough, :fit, may(26))
    expect pairs(sam) == all_pairs and statuses(sam) == [:wet, :probably_fit, :fit]

    log = sam.open_tab("/rains")
    log.click("Yesterday at 6:00 PM")
    expect log.is_visible("It fell on 1 of 3 fields. It missed Home and Slough.")
    expect log.texts(css("tr")) == ["Field May 26", "Ridge Too wet"]
    log.back()
    log.click("May 20 at 6:00 PM")
    expect log.texts(css("tr")) == ["Field May 26", "Slough Fit"] and log.count(css(".missed")) == 0

    tab = open_correction(meg)
    tab.click("Whole farm")
    tab.click("Save rain")
    expect question(tab) == [] and pairs(sam) == [(ridge, home), (home, slough)]
    expect statuses(sam) == [:wet, :unknown, :fit]
  })
}

test "a check made during a rain is only set aside if that fell on its field" {
  play_in_may(() => {
    (meg, sam) = three_field_farm()
    report(sam, slough, :fit, may(25, "14:00"))
    report(sam, home, :wet, may(25, "15:00"))
    if each(true, false) {
      rain_yesterday(meg, missed: [home, slough])
      expect statuses(sam) == [:unknown, :wet, :fit]
        and pairs(sam) == [(ridge, home), (ridge, slough)]
    } else {
      rain_yesterday(meg, missed: [slough])
      expect statuses(sam) == [:unknown, :unknown, :fit] and pairs(sam) == all_pairs
    }
  })
}

test "a third rain settles only the pairs that it fell on either of" {
  play_in_may(() => {
    (meg, sam) = three_field_farm(rain_days: [1, 10])
    expect pairs(sam) == []
    record_rain(meg, may(20, "18:00"), missed: [home, slough])
    expect pairs(sam) == [(ridge, home), (ridge, slough)]
      and statuses(sam) == [:unknown, :fit, :wet]
  })
}

test "a missed field's history, and an errand to it, go by its own rain" {
  play_in_may(() => {
    (meg, sam) = three_field_farm()
    rain_yesterday(meg, missed: [slough])
    sam.send(Server.errands.begin(slough))
    report(sam, slough, :fit, may(24))
    expect sam.send(Server.order.field_today(slough)).card.errand is none
    tab = sam.open_tab("/fields/{slough}")
    expect tab.is_visible("The latest rain missed it. Its own latest stopped May 20 at 6:00 PM.")
    expect tab.count(css("[aria-label='Since its own latest rain'] li")) == 1
    expect tab.count(css("[aria-label='Before its own latest rain'] li")) == 4
  })
}

test "a field that no rain has fallen on keeps its checks, which teach nothing" {
  play_in_may(() => {
    (meg, sam) = three_field_farm(rain_days: [])
    for day in [1, 10, 20] { record_rain(meg, may(day, "18:00"), missed: [ridge]) }
    expect statuses(sam) == [:fit, :unknown, :unknown] and pairs(sam) == [(home, slough)]
    expect card_text(sam.open_tab("/"), "Ridge")
      .contains("missed it. None has been recorded on it.")
  })
}

test "only farmed fields are counted, but a rain's page names a retired one that it missed" {
  play_in_may(() => {
    (meg, sam) = three_field_farm()
    rain_yesterday(meg, missed: [ridge])
    meg.send(Server.farm_fields.set_retired(ridge, true))
    tab = sam.open_tab("/")
    expect tab.is_visible("The latest rain stopped yesterday at 6:00 PM.")
    tab.click("Rains")
    expect tab.count(css(".coverage")) == 0
    tab.click("Yesterday at 6:00 PM")
    expect tab.texts(css(".missed")) == ["It missed Ridge (retired)."]
  })
}

// ## Asking first

test "correcting where a rain fell names the fields that it opens, as deleting it does" {
  play_in_may(() => {
    (meg, sam) = three_field_farm()
    report(sam, slough, :fit, may(24))
    rain_yesterday(meg)
    tab = open_correction(meg)
    tab.click("Some fields")
    tab.click("Ridge")
    tab.click("Save rain")
    expect question(tab) == ["Slough would become fit. Home would become probably fit."]
    tab.click(css("[role=alertdialog] button", text: "Cancel"))
    expect ticked(tab) == ["Ridge"] and missed_by_latest(meg) == []
    expect statuses(sam) == [:unknown, :unknown, :unknown]

    if each(true, false) {
      tab.click("Save rain")
      tab.click("Save anyway")
      expect statuses(sam) == [:unknown, :probably_fit, :fit]
    } else {
      tab.click("Cancel")
      tab.click("Delete yesterday at 6:00 PM")
      expect question(tab)[0]
        .ends_with("Slough would become fit. Ridge and Home would become probably fit.")
    }
  })
}

test "a shower that opens a field asks first, and only stops a \"Just now\" where it fell" {
  play_in_may(() => {
    (meg, sam) = three_field_farm()
    report(sam, slough, :fit, may(24))
    report(sam, ridge, :wet, may(26, "08:00"))
    expect statuses(sam) == [:wet, :unknown, :fit]
    (at_ridge, at_slough) = (sam.open_tab("/"), sam.open_tab("/"))
    at_ridge.click("Report Ridge")
    at_slough.click("Report Slough")

    office = open_new_rain(meg, may(26, "11:00"))
    office.type("Hours it fell (optional)", "1")
    office.click("Ridge")
    office.click("Save rain")
    expect question(office) == ["Home would become probably fit."]
    office.click("Save anyway")
    expect statuses(sam) == [:unknown, :probably_fit, :fit]

    wait(5s)
    for phone in [at_ridge, at_slough] {
      phone.click("Fit for machinery")
      phone.click("Save report")
    }

    expect at_ridge.has_text(css("dialog"), "A rain that stopped today at 11:00 AM has just been")
    expect at_slough.is_visible("Your report on Slough is saved.")
  })
}
