import test_tabs { css }
import server/scenarios
import ./testing/actions { report }
import ./testing/farms { creek, five_field_farm, orchard }
import ./testing/scenes { play }

test "a rain's page has each day's findings, and none from another rain" with scenarios, test_tabs {
  play(() => {
    (_, sam) = five_field_farm()
    report(sam, creek, :fit, "2027-02-22T19:00")
    report(sam, creek, :wet, "2027-02-22T07:00")
    report(sam, orchard, :wet, "2027-02-27T05:59")
    report(sam, creek, :wet, "2027-02-27T17:00")  // while the next rain fell
    tab = sam.open_tab("/rains")
    tab.click("Feb 20 at 6:00 PM")
    expect tab.texts(css("thead tr")) == ["Field Feb 21 Feb 22 Feb 23 Feb 27"]
    expect tab.texts(css("tbody tr")) == [
      "Ridge Fit Fit Fit",
      "Home Too wet Fit Fit",
      "Creek Too wet Too wet → Fit Fit",
      "Slough Too wet Too wet Too wet",
      "Orchard Too wet",
    ]

    tab.back()
    tab.click("Feb 27 at 6:00 PM")
    expect tab.is_visible("No field has been reported after this rain.")
  })
}
