// Scenes in which a rain misses some fields, so that each goes by its own latest.
import calls { Seen }
import test_tabs { css }
import server/scenarios
import ./crews { Destination }
import ./errands
import ./farm_fields
import ./order
import ./testing/actions { record_rain, report, statuses }
import ./testing/farms { all_pairs, home, pairs, ridge, slough, three_field_farm }
import ./testing/scenes { play_in_may }
import ./testing/screens { card_text, lanes, question }
import ./testing/showers { open_correction, open_new_rain, rain_yesterday }
import ./testing/times { may }

with scenarios, test_tabs

test "a rain on one field leaves the rest of the board as it was" {
  play_in_may(() => {
    (meg, sam) = three_field_farm()
    report(sam, slough, :fit, may(24))
    for name in ["Planter", "Sprayer"] { meg.send(Server.crews.add(name)) }
    for i, crew in meg.send(Server.crews.list()) {
      seen = Seen.of(Destination { field_id: [ridge, home][i], status: :probably_fit })
      meg.send(Server.crews.send(seen, crew.id, :plant))
    }

    tab = open_new_rain(meg, may(25, "18:00"))
    tab.click("Ridge")
    tab.click("Save rain")
    expect question(tab) == []
    expect tab.texts(css("tbody tr"))[..2] == [
      "Yesterday at 6:00 PM It fell on 1 of 3 fields. Correct Delete",
      "May 20 at 6:00 PM Correct Delete",
    ]

    tab.click("Board")
    expect lanes(tab) == ["Slough", "Home", "Ridge", "", ""]
    expect tab.texts(css(".crew-warning p"))
      == ["Planter is at Ridge, which is no longer known to be fit."]
    expect tab.texts(css(".next-visit :is(h2, dd, .runners-up)")) == ["Check Ridge"]
    expect tab.is_visible("The latest rain stopped yesterday at 6:00 PM. It fell on 1 of 3 fields.")
    note = "The latest rain missed it. Its own latest stopped May 20 at 6:00 PM."
    expect card_text(tab, "Home").contains(note) and card_text(tab, "Slough").contains(note)
    expect tab.count(css(".missed")) == 2

    report(sam, ridge, :fit, may(25))
    expect statuses(sam) == [:unknown, :probably_fit, :fit]
    report(sam, slough, :fit, may(26))
    expect statuses(sam) == [:unknown, :probably_fit, :fit]
  })
}

test "signs still pass when only the slowest field had the rain" {
  play_in_may(() => {
    (meg, sam) = three_field_farm()
    rain_yesterday(meg, missed: [ridge, home])
    if each(true, false) {
      report(sam, slough, :fit, may(26))
      expect statuses(sam) == [:probably_fit, :probably_fit, :fit]
    } else {
      report(sam, ridge, :wet, may(26))
      expect statuses(sam) == [:wet, :probably_wet, :probably_wet]
    }
  })
}

test "a missed field doesn't seem to dry first, and its checks stay in its own rain's log" {
  play_in_may(() => {
    (meg, sam) = three_field_farm()
    rain_yesterday(meg, missed: [slough, home])
    report(sam, ridge, :wet, may(26))
    expect statuses(sam) == [:wet, :unknown, :unknown]
    report(sam, slough, :fit, may(26))
    expect pairs(sam) == all_pairs and statuses(sam) == [:wet, :probably_fit, :fit]

    log = sam.open_tab("/rains")
    log.click("Yesterday at 6:00 PM")
    expect log.is_visible("It fell on 1 of 3 fields. It missed Home and Slough.")
    expect log.texts(css("tr")) == ["Field May 26", "Ridge Too wet"]
    log.back()
    log.click("May 20 at 6:00 PM")
    expect log.texts(css("tr")) == ["Field May 26", "Slough Fit"] and log.count(css(".missed")) == 0

    tab = open_correction(meg)
    tab.click("Whole farm")
    tab.click("Save rain")
    expect question(tab) == [] and pairs(sam) == [(ridge, home), (home, slough)]
    expect statuses(sam) == [:wet, :unknown, :fit]
  })
}

test "a check made during a rain is only set aside if that fell on its field" {
  play_in_may(() => {
    (meg, sam) = three_field_farm()
    report(sam, slough, :fit, may(25, "14:00"))
    report(sam, home, :wet, may(25, "15:00"))
    if each(true, false) {
      rain_yesterday(meg, missed: [home, slough])
      expect statuses(sam) == [:unknown, :wet, :fit]
        and pairs(sam) == [(ridge, home), (ridge, slough)]
    } else {
      rain_yesterday(meg, missed: [slough])
      expect statuses(sam) == [:unknown, :unknown, :fit] and pairs(sam) == all_pairs
    }
  })
}

test "a third rain settles only the pairs that it fell on either of" {
  play_in_may(() => {
    (meg, sam) = three_field_farm(rain_days: [1, 10])
    expect pairs(sam) == []
    record_rain(meg, may(20, "18:00"), missed: [home, slough])
    expect pairs(sam) == [(ridge, home), (ridge, slough)]
      and statuses(sam) == [:unknown, :fit, :wet]
  })
}

test "a missed field's history, and an errand to it, go by its own rain" {
  play_in_may(() => {
    (meg, sam) = three_field_farm()
    rain_yesterday(meg, missed: [slough])
    sam.send(Server.errands.begin(slough))
    report(sam, slough, :fit, may(24))
    expect sam.send(Server.order.field_today(slough)).card.errand is none
    tab = sam.open_tab("/fields/{slough}")
    expect tab.is_visible("The latest rain missed it. Its own latest stopped May 20 at 6:00 PM.")
    expect tab.count(css("[aria-label='Since its own latest rain'] li")) == 1
    expect tab.count(css("[aria-label='Before its own latest rain'] li")) == 4
  })
}

test "a field that no rain has fallen on keeps its checks, which teach nothing" {
  play_in_may(() => {
    (meg, sam) = three_field_farm(rain_days: [])
    for day in [1, 10, 20] { record_rain(meg, may(day, "18:00"), missed: [ridge]) }
    expect statuses(sam) == [:fit, :unknown, :unknown] and pairs(sam) == [(home, slough)]
    expect card_text(sam.open_tab("/"), "Ridge")
      .contains("missed it. None has been recorded on it.")
  })
}

test "only farmed fields are counted, but a rain's page names a retired one that it missed" {
  play_in_may(() => {
    (meg, sam) = three_field_farm()
    rain_yesterday(meg, missed: [ridge])
    meg.send(Server.farm_fields.set_retired(ridge, true))
    tab = sam.open_tab("/")
    expect tab.is_visible("The latest rain stopped yesterday at 6:00 PM.")
    tab.click("Rains")
    expect tab.count(css(".coverage")) == 0
    tab.click("Yesterday at 6:00 PM")
    expect tab.texts(css(".missed")) == ["It missed Ridge (retired)."]
  })
}
