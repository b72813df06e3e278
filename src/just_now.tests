// Scenes of how the page dates "Just now", in a report and in a new rain.
import test_tabs { BrowserTab, css }
import server/scenarios { TestClient, wait }
import ./rains
import ./reports
import ./state { FieldId }
import ./testing/actions { add_field, record_rain, report, statuses }
import ./testing/farms {
  five_field_farm, home, one_field_farm, play_with_crew_out, ridge, slough, three_field_farm,
}
import ./testing/scenes { play, play_in_may, play_with_devices_ahead }
import ./testing/screens { lanes }
import ./testing/showers { open_new_rain }
import ./testing/snags { ConnectionSnag, Snag, save_late, set_outage }
import ./testing/times { may }
import ./testing/users { invited }

with scenarios, test_tabs

table DatedForm | save_button: Str {
  check         | "Save report"
  rain          | "Save rain"
}

fn DatedForm.open(self, tab: BrowserTab, field: Str) {
  tab.click(if self is :check { "Report {field}" } else { "Record a rain" })
}

// The times of this field's reports, and then of the rains.
fn saved_times(person: TestClient, field_id: FieldId) -> List<Text> {
  person.send(Server.reports.history(field_id)).map(it => it.when)
    + person.send(Server.rains.list()).map(it => it.when)
}

// On a new farm, a manager opens the form, and says "Just now" a minute later. Returns her page,
// and the times that were saved.
fn say_just_now(
  form: DatedForm,
  snag: ConnectionSnag,
  delay: Duration,
) -> (BrowserTab, List<Text>) {
  (meg, _) = invited("meg", :manager)
  field_id = add_field(meg, "Sandhill")
  tab = meg.open_tab("/")
  form.open(tab, "Sandhill")
  wait(1m)
  if form is :check { tab.click("Fit for machinery") }
  save_late(tab, form.save_button, snag, delay)
  (tab, saved_times(meg, field_id))
}

// ## A save that's held up

test "a check that's saved at a second try isn't dated after a shower that fell in between" {
  set_time_limit(2m)
  play(() => {
    (meg, sam) = five_field_farm()
    tab = sam.open_tab("/")
    tab.click("Report Slough")
    tab.click(css("dialog label", text: "Fit for machinery"))
    tab.set_network(:offline)
    tab.click("Save report")
    wait(12m)
    tab.set_network(:ok)
    tab.click("Save report")
    record_rain(meg, "2027-03-01T03:10")
    expect lanes(meg.open_tab("/")) == ["", "", "Creek Home Orchard Ridge Slough", "", ""]
  })
}

test "a rain that's saved at a second try doesn't set aside a wet check made in between" {
  set_time_limit(2m)
  play(() => {
    (meg, sam) = five_field_farm()
    tab = meg.open_tab("/")
    tab.click("Record a rain")
    tab.set_network(:offline)
    tab.click("Save rain")
    wait(8m)
    report(sam, ridge, :wet)
    wait(4m)
    tab.set_network(:ok)
    tab.click("Save rain")
    wait(1m)
    report(sam, home, :fit)
    expect lanes(sam.open_tab("/")) == ["Home", "", "Orchard", "Creek Slough", "Ridge"]
  })
}

test "a report that was held up for lack of signal asks when the check was made" {
  set_time_limit(120s)
  play(() => {
    (_, sam) = one_field_farm()
    tab = sam.open_tab("/fields/1")
    tab.click("Report a check")
    tab.click("Fit for machinery")
    tab.set_network(:offline)
    tab.click("Save report")
    wait(16m)
    tab.set_network(:ok)
    tab.click("Save report")
    expect tab.has_text(css("dialog"), "This form has been open a while.")
    expect sam.send(Server.reports.history(1)).is_empty()
    tab.click("Earlier")
    tab.type("Date and time", "2027-03-01T03:00")
    tab.click("Save report")
    expect sam.send(Server.reports.history(1)).map(it => it.when) == ["today at 3:00 AM"]
  })
}

test "a rain that stopped \"Just now\" keeps its time through the question, for 15 minutes" {
  set_time_limit(2m)
  play_in_may(() => {
    (meg, sam) = three_field_farm()
    report(sam, slough, :fit, may(24))
    report(sam, ridge, :wet, may(26, "08:00"))
    tab = meg.open_tab("/rains")
    for button in ["Record a rain", "Some fields", "Ridge", "Save rain"] { tab.click(button) }
    is_late = each(false, true)
    wait(if is_late { 16m } else { 2m })
    tab.click("Save anyway")
    expect tab.has_text(css("body"), "This form has been open a while.") == is_late
    expect sam.send(Server.rains.list())[0].when
      == (if is_late { "May 20 at 6:00 PM" } else { "today at 12:00 PM" })
  })
}

type Minutes = Int where 1 <= it <= 20

test "however a form is held up, \"Just now\" is when it was said, or the form asks for the time" (
  form: DatedForm,
  snag: ConnectionSnag,
  minutes: Minutes,
) {
  set_time_limit(5m)
  play(() => {
    (tab, times) = say_just_now(form, snag, 1m * minutes)
    waited = minutes + (if form is :check { 1 } else { 0 })
    if waited >= 15 and snag is not :slow_request {
      expect times == [] and tab.has_text(css("dialog"), "Choose Earlier")
    } else {
      expect times == ["today at 3:01 AM"]
    }
  })
}

// ## A first press that's turned away

test "a rain whose form was opened with no signal is dated by its first press, for 15 minutes" {
  set_time_limit(2m)
  play_with_crew_out((meg, sam) => {
    (tab, snag, minutes) = (meg.open_tab("/"), each(Snag.no_signal, Snag.server_down), each(12, 16))
    set_outage(tab, snag, true)
    tab.click("Record a rain")
    tab.click("Save rain")
    wait(1m * minutes)
    set_outage(tab, snag, false)
    report(sam, ridge, :wet, may(26, "11:08"))
    wait(10s)
    tab.click("Save rain")

    latest = copy sam.send(Server.rains.list())[0].when
    if minutes == 16 {
      expect latest == "May 20 at 6:00 PM"
      expect tab.has_text(css("dialog"), "Choose Earlier, and say when it stopped.")
      return
    }

    wait(3m)
    report(sam, home, :fit)
    expect latest == "today at 11:00 AM" and statuses(sam) == [:wet, :fit, :probably_wet]
  })
}

test "a press with Earlier chosen isn't the first press for \"Just now\"" {
  play_with_crew_out((meg, _) => {
    tab = meg.open_tab("/")
    tab.click("Record a rain")
    tab.click("Earlier")
    tab.type("Date and time", each(Text(""), may(27)))
    tab.click("Save rain")
    expect tab.count(css("dialog .field-error")) == 1
    wait(20m)
    tab.click("Just now")
    tab.click("Save rain")
    expect meg.send(Server.rains.list())[0].when == "today at 11:20 AM"
  })
}

// A slow request isn't turned away, so there's no second try after one.
type BlockingSnag = Snag where it is not :slow_request
type FewMinutes = Minutes where it <= 7
type Tries = List<(BlockingSnag, FewMinutes)> where 1 <= it.size <= 3

// A check has no ticks, so it's given the other mistake.
fn set_mistake(tab: BrowserTab, form: DatedForm, snag: Snag, is_on: Bool) {
  if snag is not :mistyped | :none_ticked { return }
  if form is :check {
    tab.type("Note (optional)", if is_on { "x".repeat(301) } else { "" })
  } else if snag is :mistyped {
    tab.type("Inches (optional)", if is_on { "lots" } else { "" })
  } else {
    tab.click(if is_on { "Some fields" } else { "Whole farm" })
  }
}

// The form is opened once the first try's snag has begun.
test "whatever stops its first tries, \"Just now\" is the first press, or the form asks the time" (
  form: DatedForm,
  tries: Tries,
) {
  set_time_limit(5m)
  play_with_crew_out((meg, sam) => {
    tab = meg.open_tab("/")
    for i, (snag, minutes) in tries {
      set_outage(tab, snag, true)
      if i == 0 { form.open(tab, "Ridge") }
      if i == 0 and form is :check { tab.click("Too wet") }
      set_mistake(tab, form, snag, true)
      tab.click(form.save_button)
      wait(1m * minutes)
      set_outage(tab, snag, false)
      set_mistake(tab, form, snag, false)
      wait(10s)
    }

    tab.click(form.save_button)
    is_late = tries.sum(((_, minutes)) => Int(minutes)) >= 15
    expect saved_times(sam, ridge).filter(it => it.starts_with("today")).join(", ")
      == (if is_late { "" } else { "today at 11:00 AM" })
    expect tab.has_text(css("body"), "Choose Earlier") == is_late
  })
}

// ## A rain that's recorded while a report's form is open

test "a form that was open before a rain asks when the check was made" {
  play(() => {
    (meg, sam) = one_field_farm()
    tab = sam.open_tab("/fields/1")
    tab.click("Report a check")
    tab.click("Fit for machinery")
    wait(5m)
    record_rain(meg)
    wait(1m)
    tab.click("Save report")
    expect tab.has_text(
      css("dialog"),
      "A rain that stopped today at 3:05 AM has just been recorded.",
    )
    tab.click("Earlier")
    tab.type("Date and time", "2027-03-01T03:00")
    tab.click("Save report")
    expect sam.send(Server.reports.history(1)).map(it => it.is_before_rain) == [true]
  })
}

test "\"Just now\" is refused for a field's new rain, even if it isn't the farm's latest" {
  play_in_may(() => {
    (meg, sam) = three_field_farm()
    record_rain(meg, may(26, "11:59"), missed: [home, slough])
    (address, button) = each(("/", "Report Slough"), ("/fields/3", "Report a check"))
    phone = sam.open_tab(address)
    phone.click(button)
    office = open_new_rain(meg, may(26, "11:58"))
    office.click("Slough")
    office.click("Save rain")
    expect office.count(css(".toast"), showing: "only fields that have had no rain since") == 1
    phone.click("Fit for machinery")
    phone.click("Save report")
    expect phone.has_text(css("dialog"), "A rain that stopped today at 11:58 AM has just been")
  })
}

// ## A device whose clock is wrong

test "a check from a phone that's ten minutes fast stays before the rain that followed it" {
  set_time_limit(2m)
  play_with_devices_ahead(10m, () => {
    ((meg, _), (sam, _)) = (invited("meg", :manager), invited("sam"))
    field_id = add_field(meg, "Home")
    phone = sam.open_tab("/")
    wait(5m)
    phone.set_network(:offline)
    phone.click("Report Home")
    phone.click("Fit for machinery")
    wait(8m)
    phone.set_network(:ok)
    phone.click("Save report")
    record_rain(meg, "2026-05-20T15:05")
    expect meg.send(Server.reports.history(field_id)).map(it => it.when) == ["today at 3:00 PM"]
    expect lanes(meg.open_tab("/")) == ["", "", "Home", "", ""]
  })
}

test "both forms date \"Just now\" by the server's clock, whatever the device's says" {
  set_time_limit(5m)
  (form, error) = (each(DatedForm.all), each(3m, -3m, 30h, -30h))
  play_with_devices_ahead(error, () => {
    // Saving at once would hide a fast clock, since the server takes a time in the future for now.
    (_, times) = say_just_now(form, :no_signal, 2m)
    expect times == ["today at 2:56 PM"]
  })
}
