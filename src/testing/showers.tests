// A rain that may miss some fields, and the forms that say where it fell. These are for scenes on
// May 26.
import test_tabs { BrowserTab, css }
import server/scenarios { TestClient }
import ../rains
import ../state { FieldId }
import ./actions { record_rain }
import ./times { may }

pub fn rain_yesterday(manager: TestClient, missed: [FieldId] = []) {
  record_rain(manager, may(25, "18:00"), missed: missed)
}

pub fn missed_by_latest(person: TestClient) -> List<FieldId> {
  copy person.send(Server.rains.list())[0].details.missed
}

// Leaves the form at "Some fields", with nothing ticked.
pub fn open_new_rain(manager: TestClient, at: Str) -> BrowserTab {
  tab = manager.open_tab("/rains")
  tab.click("Record a rain")
  tab.click("Earlier")
  tab.type("Date and time", at)
  expect chosen_extent(tab) == ["Whole farm"]
  tab.click("Some fields")
  tab
}

// Opens the form for `rain_yesterday`.
pub fn open_correction(manager: TestClient) -> BrowserTab {
  tab = manager.open_tab("/rains")
  tab.click("Correct yesterday at 6:00 PM")
  tab
}

pub fn chosen_extent(tab: BrowserTab) -> List<Text> { tab.texts(css(".where [aria-pressed=true]")) }

pub fn field_boxes(tab: BrowserTab) -> List<Text> { tab.texts(css(".field-ticks label")) }

pub fn ticked(tab: BrowserTab) -> List<Text> {
  field_boxes(tab).filter(name => tab.is_checked(name))
}
