// Scenes of the tick boxes with which a manager says where a rain fell.
import calls { Edit }
import test_tabs { BrowserTab, css }
import server/scenarios { wait }
import ./farm_fields { FieldDetails }
import ./rain_entry { RainDetails }
import ./rains
import ./testing/actions { add_field, report, statuses }
import ./testing/farms { home, ridge, slough, three_field_farm }
import ./testing/scenes { play_in_may }
import ./testing/showers {
  chosen_extent, field_boxes, missed_by_latest, open_correction, open_new_rain, rain_yesterday,
  ticked,
}
import ./testing/times { may }
import ./testing/users { invited }

with scenarios, test_tabs

fn area_boxes(tab: BrowserTab) -> List<Text> { tab.texts(css(".area-ticks label")) }

test "ticking an area ticks its fields, and a rain misses only those left unticked" {
  play_in_may(() => {
    (meg, sam) = three_field_farm()
    tab = open_new_rain(meg, may(25, "18:00"))
    tab.click("Save rain")
    expect tab.is_visible("Tick at least one field that it fell on.")
    expect meg.send(Server.rains.list()).size == 3
    tab.click("River area")
    expect ticked(tab) == ["Home", "Slough"]
    expect area_boxes(tab) == ["Hills 0 of 1", "River 2 of 2"]
    tab.click("Save rain")

    in_hills = meg.send(Server.farm_fields.get(ridge)).details
    _ = meg.send(Server.farm_fields.update(ridge, Edit.of(in_hills, FieldDetails {
      ..in_hills,
      area: "River",
    })))

    report(sam, ridge, :fit, may(24))
    report(sam, add_field(meg, "Knob", area: "Hills"), :fit, may(24))
    expect statuses(sam) == [:fit, :unknown, :unknown, :unknown]

    meg.send(Server.farm_fields.set_retired(ridge, true))
    correction = open_correction(meg)
    expect field_boxes(correction) == ["Knob", "Home", "Slough"]
      and ticked(correction) == field_boxes(correction)
    correction.click("Home")
    correction.click("Save rain")
    meg.send(Server.farm_fields.set_retired(ridge, false))
    expect missed_by_latest(sam) == [ridge, home]
    expect statuses(sam) == [:fit, :unknown, :unknown, :unknown]
  })
}

test "the last box in both forms ticks the fields that have no area" {
  play_in_may(() => {
    (meg, _) = invited("meg", :manager)
    _ = (add_field(meg, "Ridge", area: "Hills"), add_field(meg, "Home"), add_field(meg, "Slough"))
    tab = open_new_rain(meg, may(25, "18:00"))
    expect area_boxes(tab) == ["Hills 0 of 1", "No area 0 of 2"]
    tab.click("No area")
    expect ticked(tab) == ["Home", "Slough"] and tab.is_checked("No area")
    expect area_boxes(tab) == ["Hills 0 of 1", "No area 2 of 2"]
    tab.click("Save rain")
    expect missed_by_latest(meg) == [ridge]

    _ = add_field(meg, "Knob", area: "West")
    correction = open_correction(meg)
    expect area_boxes(correction) == ["Hills 0 of 1", "West 1 of 1", "No area 2 of 2"]
    correction.click("No area")
    expect ticked(correction) == ["Knob"]
    correction.click("Home")
    expect area_boxes(correction)[2] == "No area 1 of 2" and not correction.is_checked("No area")
    correction.click("Save rain")
    expect missed_by_latest(meg) == [ridge, slough]
  })
}

test "there's no box for \"No area\" if every farmed field has one, or none has" {
  play_in_may(() => {
    (meg, _) = invited("meg", :manager)
    _ = (add_field(meg, "Ridge", area: "Hills"), add_field(meg, "Home"))
    retired = each(ridge, home)
    meg.send(Server.farm_fields.set_retired(retired, true))
    boxes = area_boxes(open_new_rain(meg, may(25, "18:00")))
    expect if retired == home { boxes == ["Hills 0 of 1"] } else { boxes.is_empty() }
  })
}

test "searching, or a slip onto the whole farm, loses no ticks" {
  play_in_may(() => {
    (meg, _) = three_field_farm()
    _ = add_field(meg, "Knob")
    tab = open_new_rain(meg, may(25, "18:00"))
    expect tab.texts(css(".field-ticks p")) == ["Hills", "River", "No area"]
    tab.click("Tick all")
    tab.click("River area")
    expect ticked(tab) == ["Ridge", "Knob"]
    tab.click("Untick all")
    tab.click("Knob")
    tab.type("Find a field to tick", "slo")
    tab.press_in("Find a field to tick", "enter")
    expect field_boxes(tab) == ["Slough"]
    tab.click(each("Slough", "Tick all"))
    expect tab.is_visible("2 of 4 fields ticked") and not tab.is_checked("River area")
    tab.click("Whole farm")
    tab.click("Some fields")
    tab.click("Save rain")
    expect missed_by_latest(meg) == [ridge, home]
  })
}

test "a rain falls on a field that's added or brought back while its form is open" {
  play_in_may(() => {
    (meg, _) = three_field_farm()
    meg.send(Server.farm_fields.set_retired(home, true))
    tab = open_new_rain(meg, may(25, "18:00"))
    tab.click("Ridge")
    _ = add_field(meg, "Knob", area: "River")
    meg.send(Server.farm_fields.set_retired(home, false))
    if each(false, true) {
      wait(5s)
      expect ticked(tab) == ["Ridge", "Home", "Knob"]
    }

    tab.click("Save rain")
    expect missed_by_latest(meg) == [slough]
  })
}

test "a retired field stays missed through a correction, unless it's to the whole farm" {
  play_in_may(() => {
    (meg, _) = three_field_farm()
    rain_yesterday(meg, missed: [ridge])
    meg.send(Server.farm_fields.set_retired(ridge, true))
    (tab, is_whole) = (open_correction(meg), each(false, true))
    expect chosen_extent(tab) == ["Some fields"]
    tab.click("Whole farm")
    if not is_whole { tab.click("Some fields") }
    tab.click("Save rain")
    expect not tab.is_visible("Correct this rain") and missed_by_latest(meg).has(ridge) != is_whole
  })
}

test "a correction can't untick every field, but needs no tick if those it fell on are retired" {
  play_in_may(() => {
    (meg, _) = three_field_farm()
    rain_yesterday(meg, missed: [home, slough])
    tab = open_correction(meg)
    tab.click("Ridge")
    tab.click("Save rain")
    expect tab.is_visible("Tick at least one field that it fell on.")
    tab.click("Cancel")

    meg.send(Server.farm_fields.set_retired(ridge, true))
    tab.click("Correct yesterday at 6:00 PM")
    tab.type("Hours it fell (optional)", "2")
    tab.click("Save rain")
    expect meg.send(Server.rains.list())[0].details.hours == 2
      and missed_by_latest(meg) == [home, slough]
  })
}

test "ticking none is refused, even if a field has been added that the form hasn't heard of" {
  play_in_may(() => {
    (meg, _) = three_field_farm()
    rain_yesterday(meg)
    tab = if each(true, false) { open_new_rain(meg, may(26)) } else { open_correction(meg) }
    tab.click("Some fields")
    tab.set_network(:offline)
    _ = add_field(meg, "Knob")
    tab.click("Save rain")
    tab.set_network(:ok)
    wait(40s)
    expect tab.is_visible("Tick at least one field that it fell on.")
      and missed_by_latest(meg) == []
    tab.click("Ridge")
    tab.click("Save rain")
    expect missed_by_latest(meg) == [home, slough]
  })
}

test "the server refuses a rain that misses every field, or one that isn't there yet" {
  play_in_may(() => {
    (meg, _) = three_field_farm()
    expect rain_yesterday(meg, missed: [ridge, home, slough]) fails e
      and e.message.starts_with("Tick at least one")
    expect rain_yesterday(meg, missed: [4]) fails e and e.message == "There's no such field."
  })
}

test "one manager's ticks don't silently undo another's" {
  play_in_may(() => {
    (meg, _) = three_field_farm()
    rain_yesterday(meg, missed: [home, slough])
    (tab, (max_client, _)) = (open_correction(meg), invited("max", :manager))
    tab.click("Home")
    rain = copy max_client.send(Server.rains.list())[0]
    _ = max_client.send(Server.rains.correct(rain.id, Edit.of(rain.details, RainDetails {
      ..rain.details,
      missed: [home],
    })))

    wait(5s)
    tab.click("Save rain")
    expect tab.has_text(css("dialog"), "This changed while you were editing.")
      and missed_by_latest(meg) == [home]
    tab.click("Use theirs")
    expect ticked(tab) == ["Ridge", "Slough"]
  })
}
