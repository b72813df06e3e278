import test_tabs { css }
import server/scenarios { becomes_true, wait }
import ./testing/actions { record_rain, report, withdraw_latest_report }
import ./testing/farms { creek, five_field_farm, home, orchard, ridge, slough }
import ./testing/scenes { play }
import ./testing/screens { card_text, lanes }
import ./testing/users { invited }

with scenarios, test_tabs

test "two checks mark two more fields, on everyone's board" {
  play(() => {
    (meg, sam) = five_field_farm()
    (office, truck) = (meg.open_tab("/"), sam.open_tab("/"))
    expect lanes(truck) == ["", "", "Creek Home Orchard Ridge Slough", "", ""]
    expect truck.is_visible("The latest rain stopped Feb 27 at 6:00 PM.")
    expect not truck.is_visible("Record a rain")
    for (name, condition) in [("Home", "Fit for machinery"), ("Creek", "Too wet")] {
      truck.click("Report {name}")
      truck.click(css("dialog label", text: condition))
      truck.click("Save report")
    }

    expect becomes_true(5s, () => lanes(office) == ["Home", "Ridge", "Orchard", "Slough", "Creek"])
    expect truck.texts(css(".reason")) == [
      "Today at 3:00 AM, by sam",
      "Dries before Home, which is fit",
      "Dries after Creek, which is too wet",
      "Today at 3:00 AM, by sam",
    ]

    expect truck.texts(css(".lane header small")) == [
      "1 field, 200 acres", "1 field, 100 acres", "1 field, 50 acres", "1 field, 800 acres",
      "1 field, 400 acres",
    ]

    expect truck.texts(css("figcaption")) == ["300 of 1,550 acres are fit or probably fit"]
    expect truck.attribute(css(".acre-bar .probably_wet"), "style")?.contains("800") == true
  })
}

test "a new rain clears the board, and a late report from before it marks nothing" {
  play(() => {
    (meg, sam) = five_field_farm()
    report(sam, slough, :fit)
    tab = meg.open_tab("/")
    expect lanes(tab) == ["Slough", "Creek Home Ridge", "Orchard", "", ""]
    wait(10m)
    tab.click("Record a rain")
    tab.type("Inches (optional)", "0.8")
    tab.click("Save rain")
    wait(10m)
    report(sam, creek, :fit, "2027-03-01T03:05")
    tab.reload()
    expect lanes(tab) == ["", "", "Creek Home Orchard Ridge Slough", "", ""]
    expect tab.is_visible("The latest rain, 0.80 in, stopped today at 3:10 AM.")
  })
}

test "old checks that are entered late teach the order, but it takes a new one to mark a field" {
  play(() => {
    (_, sam) = five_field_farm()
    for day in [11, 21] { report(sam, orchard, :fit, "2027-02-{day}T09:00") }
    tab = sam.open_tab("/")
    expect lanes(tab) == ["", "", "Creek Home Orchard Ridge Slough", "", ""]
    report(sam, home, :fit)
    tab.reload()
    expect lanes(tab) == ["Home", "Orchard Ridge", "Creek Slough", "", ""]
  })
}

test "a rain that's entered late sets aside only the checks that came before it" {
  play(() => {
    (meg, sam) = five_field_farm()
    report(sam, slough, :fit, "2027-02-28T08:00")
    report(sam, ridge, :fit, "2027-02-28T17:00")
    record_rain(meg, "2027-02-28T12:00")
    record_rain(meg, "2027-01-05T12:00")
    expect lanes(sam.open_tab("/")) == ["Ridge", "", "Creek Home Orchard Slough", "", ""]
  })
}

test "at the farm's midnight, a wet check stops marking other fields" {
  play(() => {
    (_, sam) = five_field_farm()
    report(sam, home, :wet)
    wait(20h + 58m)
    tab = sam.open_tab("/")
    expect lanes(tab) == ["", "", "Orchard Ridge", "Creek Slough", "Home"]
    expect not tab.is_visible("Due a recheck")
    wait(3m)
    expect lanes(tab) == ["", "", "Creek Orchard Ridge Slough", "", "Home"]
    expect card_text(tab, "Home")
      == "Home 200 ac · Corn Yesterday at 3:00 AM, by sam Due a recheck Report"
  })
}

test "mixed signs are explained, until the mistaken report is withdrawn" {
  play(() => {
    (_, sam) = five_field_farm()
    report(sam, ridge, :wet)
    report(sam, creek, :fit)
    tab = sam.open_tab("/")
    expect card_text(tab, "Home").contains("Mixed signs: Creek is fit, but Ridge is too wet")
    expect lanes(tab) == ["Creek", "", "Home Orchard", "Slough", "Ridge"]
    withdraw_latest_report(sam, ridge)
    tab.reload()
    expect lanes(tab) == ["Creek", "Home Ridge", "Orchard Slough", "", ""]
  })
}

test "following the suggestions settles five fields in three visits" {
  play(() => {
    tab = five_field_farm().1.open_tab("/")

    // Home would settle as many as Creek, but is smaller.
    expect tab.texts(css(".next-visit :is(h2, hgroup p, dd, .runners-up)")) == [
      "Check Creek",
      "It settles at least 2 fields, whatever you find.",
      "Home and Ridge are probably fit.",
      "Slough is probably wet.",
      "Or try Home (2 fields) or Slough (1 field).",
    ]

    for (name, condition) in [
      ("Creek", "Too wet"), ("Home", "Fit for machinery"), ("Orchard", "Too wet"),
    ] {
      expect tab.is_visible("Check {name}")
      tab.click("Report what you found")
      tab.click(css("dialog label", text: condition))
      tab.click("Save report")
    }

    expect tab.is_visible("No trip needed")
    expect lanes(tab) == ["Home", "Ridge", "", "Slough", "Creek Orchard"]
  })
}

test "the board can be narrowed by name or crop" {
  play(() => {
    tab = five_field_farm().1.open_tab("/")
    tab.type("Find a field", "r")
    expect lanes(tab)[2] == "Creek Orchard Ridge"
    tab.click("Corn")
    expect lanes(tab)[2] == "Creek Ridge" and tab.is_visible("Showing 2 of 5")
  })
}

test "an empty farm tells each person what comes next" {
  play(() => {
    expect invited("meg", :manager).0.open_tab("/").is_visible("Add your fields")
    expect invited("sam").0
      .open_tab("/")
      .is_visible("They'll be here once a manager has added them.")
  })
}

test "the Board tab leads back to the board" {
  play(() => {
    tab = invited("sam").0.open_tab("/fields")
    tab.click("Board")
    expect tab.is_visible("Field board")
    expect tab.texts(css("nav [aria-current=page]")) == ["Board"]
  })
}
